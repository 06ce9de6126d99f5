import random
import ../geometry { Point }
import ../helpers {
  faults_of, labels, mounted_apart, north, north_only, sonar_log, tolerance, with_gap,
}
import ../log { Log }
import ../replay { replay }
import ../units { distance }
import ./fault { Fault }

fn sonar_faults(log: Log) -> List<Fault> { faults_of(replay(log, tolerance), 1) }

test "a drift that wavers about the tolerance is one fault, from where it began" {
  found = sonar_faults(
    sonar_log(1500, at => north((F64(at) / 5.0).sin() + 0.005 * F64(max(at - 200, 0))))
  )
  expect found.size == 1
  expect found[0].pattern is :drifted(_) and (found[0].onset - 200).abs() <= 100
  expect distance(found[0].worst.length()) == "7.4 m" and found[0].last == 1499
}

test "two jumps that are 20 seconds apart are still two" {
  expect labels(
    sonar_log(1500, at => north(if 50 <= at < 60 or 80 <= at < 90 { 9.0 } else { 0.0 }))
  ) == ["Sonar Jumped 50-59", "Sonar Jumped 80-89"]
}

test "so is one of 0.1 m a minute with half a metre of scatter" {
  var rng = random.new(each(0..20))
  errors = List.filled_by(
    4000,
    at => Point.from_metres(F64(max(at - 900, 0)) / 600.0 + 0.5 * rng.normal(), 0.5 * rng.normal()),
  )
  found =
    sonar_faults(mounted_apart(errors.size, (i, at) => if i == 1 { errors[at] } else { Point {} }))
  expect found.size == 1
  expect found[0].pattern is :drifted(_) and (found[0].onset - 900).abs() <= 300
}

// It's 9 m out from second 40 to 49, and then `steady` metres out for `rows` rows. After that it
// creeps off again, starting 2 m out. It reads once in `pace` seconds.
fn relapse(steady: F64, rows: Int, pace: Int = 1) -> Log {
  sonar_log(rows + 150, at => {
    if at % pace != 0 { return none }
    creep = max(steady, 2.0 + F64(at - 50 - rows) / 20.0)
    error = if 40 <= at < 50 { 9.0 } else if at < 50 + rows { steady } else { creep }
    some(north(error + F64(at % 3) / 1000.0))
  })
}

test "a sensor has recovered just when it's been near the others for 30 seconds" {
  rows = each(1..60)
  expect sonar_faults(relapse(1.4, rows)).size == if rows > 30 { 2 } else { 1 }
}

test "one that's always a little off also needs a minute without being outvoted" {
  (rows, expected) = each((35, 1), (45, 2))
  expect sonar_faults(relapse(2.5, rows)).size == expected
}

test "and a minute isn't enough, unless it has agreed for 30 seconds running" {
  (quarrel, expected) = each((88, 1), (80, 2))
  var log = relapse(2.5, 45)
  log.rows[quarrel].readings[0] = Point { north: -1000 }
  expect sonar_faults(log).size == expected
}

test "trouble before then adds to the fault, which keeps its onset and its step" {
  [found] = sonar_faults(relapse(0.0, 20)) else panic("there should be one fault")
  expect found.pattern is :jumped(step) and distance(step.length()) == "9.0 m"
  expect found.onset == 40 and found.last == 169
}

test "the 30 seconds start again after a reading that isn't near, or a gap" {
  // It's outvoted again just within the minute.
  var log = relapse(0.0, 38)
  log.rows[69].readings[1] = Point { north: 2000 }
  expect sonar_faults(log).size == 1
  expect sonar_faults(with_gap(relapse(0.0, 38), 69, 3600)).size == 1
  expect sonar_faults(with_gap(relapse(0.0, 38), 55, 3600)).size == 2
}

test "nor does a gap count toward the minute" {
  expect sonar_faults(with_gap(relapse(2.5, 40), 55, 3600)).size == 1
}

test "a slow sensor can recover, and so can one whose good reading never changes" {
  expect sonar_faults(relapse(0.0, 60, each(5, 20))).size == 2
  still = sonar_log(200, at => north(if 40 <= at < 50 { 9.0 } else { F64(max(at - 85, 0)) / 10.0 }))
  expect labels(still) == ["Sonar Jumped 40-49", "Sonar Drifted 85-199"]
}

type Rest = Int where 11 <= it <= 29

test "a fresh jump is a new fault without a recovery, if it's more than the tolerance" (
  rest: Rest,
) {
  (step, expected) = each((2.9, 1), (3.1, 2))
  log = sonar_log(
    150,
    at => north(1.0 + if 40 <= at < 50 { 9.0 } else if at >= 50 + rest { step } else { 0.0 }),
  )
  expect sonar_faults(log).size == expected
}

test "and so is a fresh freeze" (rest: Rest) {
  log = north_only(150, (i, at) => {
    ship = F64(if i == 1 { min(at, 50 + rest) } else { at }) / 2.0
    ship + if i == 1 and 40 <= at < 50 { 9.0 } else { 0.0 }
  })

  expect labels(log) == ["Sonar Jumped 40-49", "Sonar Froze {50 + rest}-149"]
}
