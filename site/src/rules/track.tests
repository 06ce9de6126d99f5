import ./findings
import ./helpers { labels, log_of, mount_at, north, sensors_on, three_sensors, tolerance }
import ./log { Sensor }
import ./replay { replay }

// Three sensors are where the ship turns about, so their readings don't change. The third is wrong
// by `error` metres.
fn spinning(mount: Mount, rate: F64, error: fn(Int) -> F64) -> Log {
  sensors = sensors_on([0, 1, 2]).map(sensor => Sensor { ..sensor, mount })
  headings = List.filled_by(90, at => (F64(at) * rate).floor_mod(360.0))
  log_of(
    sensors,
    90,
    at => headings[at],
    (i, at) => north(if i == 2 { error(at) } else { 0.0 })
      .minus(mount_at(mount, Point {}, headings[at])),
  )
}

test "a turn doesn't hide a jump among readings that never change" {
  log = spinning(Mount {}, each(0.0, 1.0), at => if at >= 30 { 9.0 } else { 0.0 })
  expect labels(log) == ["S2 Jumped 30-89"]
  expect findings.findings(replay(log, tolerance), 3, tolerance)[0].size() == 9000
}

type Place = Int where -35 <= it <= 35
type Tenths = Int where 3 <= it <= 40
type Onset = Int where 30 <= it <= 60

test "nor a jump that's only just past the tolerance, wherever they're mounted" (
  forward: Place,
  starboard: Place,
  tenths: Tenths,
  is_to_port: Bool,
  onset: Onset,
) {
  mount = Mount { forward: forward * 1000, starboard: starboard * 1000 }
  rate = F64(if is_to_port { -tenths } else { tenths }) / 10.0
  log = spinning(mount, rate, at => if at >= onset { 3.001 } else { 0.0 })
  expect labels(log) == ["S2 Jumped {onset}-89"]
  expect replay(log, tolerance)[onset..].all(it => it.standing(2) == :outvoted)
}

test "nor the end of a jump" {
  expect labels(spinning(Mount {}, 1.0, at => if 30 <= at < 60 { 9.0 } else { 0.0 }))
    == ["S2 Jumped 30-59"]
}

test "a slow sensor that the ship turns about isn't doubted when it turns about another point" {
  wire = three_sensors[2].mount
  var log = log_of(
    three_sensors,
    90,
    at => F64(at),
    (_, at) => Point {}.minus(mount_at(wire, Point {}, F64(min(at, 60)))),
  )
  for at in 0..90 {
    if at % 10 != 0 { log.rows[at].readings[2] = log.rows[at - 1].readings[2] }
  }

  expect replay(log, tolerance).all(it => it.verdict() == :agreed)
}

// The ship turns about `pivot` from second `start`. The third sensor reads once in `pace` seconds,
// but not at second `missed`. Its column has repeats or blanks between.
fn slow_in_turn(
  mount: Mount,
  pivot: Mount,
  start: Int,
  rate: F64,
  pace: Int,
  missed: Int?,
  repeats: Bool,
) -> Log {
  var sensors = three_sensors
  sensors[2].mount = mount
  headings = List.filled_by(90, at => (F64(max(at - start, 0)) * rate).floor_mod(360.0))
  var log = log_of(
    sensors,
    90,
    at => headings[at],
    (_, at) => Point {}.minus(mount_at(pivot, Point {}, headings[at])),
  )
  for at in 1..90 {
    if at % pace == 0 and at != missed { continue }
    log.rows[at].readings[2] = if repeats { log.rows[at - 1].readings[2] } else { none }
  }

  log
}

const aft = Mount { forward: -30_000 }
const fore = Mount { forward: 30_000 }

test "a slow sensor that misses a reading in a turn isn't blamed, with repeats or with blanks" {
  expect labels(slow_in_turn(aft, fore, 0, 1.0, 8, 40, each(true, false))).is_empty()
}

type Start = Int where 0 <= it <= 89
type Pace = Int where 1 <= it <= 10
type Rate = Int where -300 <= it <= 300

test "nor is it doubted or listed, whatever its pace, and whenever the turn begins" (
  mount: (Place, Place),
  pivot: (Place, Place),
  start: Start,
  rate: Rate,
  pace: Pace,
  missed: Start,
) {
  log = slow_in_turn(
    Mount { forward: mount.0 * 1000, starboard: mount.1 * 1000 },
    Mount { forward: pivot.0 * 1000, starboard: pivot.1 * 1000 },
    start,
    F64(rate) / 10.0,
    pace,
    missed - missed % pace,
    true,
  )
  expect replay(log, tolerance).all(it => it.verdict() == :agreed)
  expect labels(log).is_empty()
}

test "a slow sensor that has long been steady isn't suspected when a turn begins" {
  expect labels(slow_in_turn(aft, Mount {}, 40, 1.0, 8, none, true)).is_empty()
}

// The wire repeats its reading of second 40 for `length` seconds, and then takes up its pace again.
fn held_for(pace: Int, length: Int) -> Log {
  var log = slow_in_turn(aft, fore, 0, 1.0, pace, none, true)
  fast = slow_in_turn(aft, fore, 0, 1.0, 1, none, true)
  for at in 41..90 {
    taken = if at <= 40 + length { 40 } else { at - (at - 41 - length) % pace }
    log.rows[at].readings[2] = fast.rows[taken].readings[2]
  }

  log
}

test "a repeat is an old reading for twice its sensor's pace, or 10 seconds, and no longer" {
  (pace, longest) = each((1, 10), (4, 10), (8, 16), (10, 20))
  expect labels(held_for(pace, longest)).is_empty()
  for length in [longest, longest + 1] {
    log = held_for(pace, length)
    row = log.rows[40 + length]
    heading = if length == longest { 40.0 } else { row.heading }
    expected = row.readings[2]?.minus(mount_at(aft, Point {}, heading))
    expect track(log, 2)[40 + length]?.fix.position == expected
  }
}

test "a slow sensor that repeats its reading for half a minute of a turn has frozen" {
  expect labels(held_for(each(1, 4, 8, 10), 30)) == ["Wire Froze 40-70"]
}
