import ./findings
import ./helpers { labels, log_of, mount_at, north, sensors_on, three_sensors, tolerance }
import ./log { Sensor }
import ./replay { replay }

// Three sensors are where the ship turns about, so their readings don't change. The third is wrong
// by `error` metres.
fn spinning(mount: Mount, rate: F64, error: fn(Int) -> F64) -> Log {
  sensors = sensors_on([0, 1, 2]).map(sensor => Sensor { ..sensor, mount })
  headings = List.filled_by(90, at => (F64(at) * rate).floor_mod(360.0))
  log_of(
    sensors,
    90,
    at => headings[at],
    (i, at) => north(if i == 2 { error(at) } else { 0.0 })
      .minus(mount_at(mount, Point {}, headings[at])),
  )
}

test "a turn doesn't hide a jump among readings that never change" {
  log = spinning(Mount {}, each(0.0, 1.0), at => if at >= 30 { 9.0 } else { 0.0 })
  expect labels(log) == ["S2 Jumped 30-89"]
  expect findings.findings(replay(log, tolerance), 3, tolerance)[0].size() == 9000
}

type Place = Int where -35 <= it <= 35
type Tenths = Int where 3 <= it <= 40
type Onset = Int where 30 <= it <= 60

test "nor a jump that's only just past the tolerance, wherever they're mounted" (
  forward: Place,
  starboard: Place,
  tenths: Tenths,
  is_to_port: Bool,
  onset: Onset,
) {
  mount = Mount { forward: forward * 1000, starboard: starboard * 1000 }
  rate = F64(if is_to_port { -tenths } else { tenths }) / 10.0
  log = spinning(mount, rate, at => if at >= onset { 3.001 } else { 0.0 })
  expect labels(log) == ["S2 Jumped {onset}-89"]
  expect replay(log, tolerance)[onset..].all(it => it.standing(2) == :outvoted)
}

test "nor the end of a jump" {
  expect labels(spinning(Mount {}, 1.0, at => if 30 <= at < 60 { 9.0 } else { 0.0 }))
    == ["S2 Jumped 30-59"]
}

test "a slow sensor that the ship turns about isn't doubted when it turns about another point" {
  wire = three_sensors[2].mount
  var log = log_of(
    three_sensors,
    90,
    at => F64(at),
    (_, at) => Point {}.minus(mount_at(wire, Point {}, F64(min(at, 60)))),
  )
  for at in 0..90 {
    if at % 10 != 0 { log.rows[at].readings[2] = log.rows[at - 1].readings[2] }
  }

  expect replay(log, tolerance).all(it => it.verdict() == :agreed)
}
