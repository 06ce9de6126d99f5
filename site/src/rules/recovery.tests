import ./faults { Fault, faults }
import ./helpers { centered_log, labels, tolerance }
import ./log { Log }
import ./replay { replay }
import ./units { distance }

// The sonar is this many metres out, at each second.
fn sonar_log(seconds: Size, error: fn(Int) -> F64?) -> Log {
  centered_log(seconds, (i, at) => if i == 1 { error(at) } else { 0.0 })
}

fn sonar_faults(log: Log) -> List<Fault> { faults(replay(log, tolerance), 1, tolerance) }

test "a drift that wavers about the tolerance is one fault, from where it began" {
  found = sonar_faults(sonar_log(1500, at => (F64(at) / 5.0).sin() + 0.005 * F64(max(at - 200, 0))))
  expect found.size == 1
  expect found[0].pattern is :drifted(_) and (found[0].onset - 200).abs() <= 100
  expect distance(found[0].worst.length()) == "7.4 m" and found[0].last == 1499
}

test "two jumps that are 20 seconds apart are still two" {
  expect labels(sonar_log(1500, at => if 50 <= at < 60 or 80 <= at < 90 { 9.0 } else { 0.0 }))
    == ["Sonar Jumped 50-59", "Sonar Jumped 80-89"]
}
