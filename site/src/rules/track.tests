import ./helpers {
  all_slowed, arc, findings_in, labels, log_of, mount_at, mounted_apart, north, sensors_on, slowed,
  steady_turn, three_sensors, tolerance, turn_about,
}
import ./log { Sensor }
import ./replay { replay }

// Three sensors are where the ship turns about, so their readings don't change. The third is wrong
// by `error` metres.
fn spinning(mount: Mount, rate: F64, error: fn(Int) -> F64) -> Log {
  sensors = sensors_on([0, 1, 2]).map(sensor => Sensor { ..sensor, mount })
  turn_about(
    mount,
    sensors,
    steady_turn(90, rate),
    (i, at) => north(if i == 2 { error(at) } else { 0.0 }),
  )
}

test "a turn doesn't hide a jump among readings that never change" {
  log = spinning(Mount {}, each(0.0, 1.0), at => if at >= 30 { 9.0 } else { 0.0 })
  expect labels(log) == ["S2 Jumped 30-89"]
  expect findings_in(log)[0].size() == 9000
}

type Place = Int where -35 <= it <= 35
type Tenths = Int where 3 <= it <= 40
type Onset = Int where 30 <= it <= 60

test "nor a jump that's only just past the tolerance, wherever they're mounted" (
  forward: Place,
  starboard: Place,
  tenths: Tenths,
  is_to_port: Bool,
  onset: Onset,
) {
  mount = Mount { forward: forward * 1000, starboard: starboard * 1000 }
  rate = F64(if is_to_port { -tenths } else { tenths }) / 10.0
  log = spinning(mount, rate, at => if at >= onset { 3.001 } else { 0.0 })
  expect labels(log) == ["S2 Jumped {onset}-89"]
  expect replay(log, tolerance)[onset..].all(it => it.standing(2) == :outvoted)
}

test "nor the end of a jump" {
  expect labels(spinning(Mount {}, 1.0, at => if 30 <= at < 60 { 9.0 } else { 0.0 }))
    == ["S2 Jumped 30-59"]
}

test "a slow sensor that the ship turns about isn't doubted when it turns about another point" {
  // From second 60, it turns about the reference point.
  wire = three_sensors[2].mount
  log = log_of(
    three_sensors,
    90,
    at => F64(at),
    (_, at) => Point {}.minus(mount_at(wire, Point {}, F64(min(at, 60)))),
  )
  expect replay(slowed(log, 2, 10, true), tolerance).all(it => it.verdict() == :agreed)
}

// The ship turns about `pivot` from second `start`. The third sensor reads once in `pace` seconds,
// but not at second `missed`. Its column has repeats or blanks between.
fn slow_in_turn(
  mount: Mount,
  pivot: Mount,
  start: Int,
  rate: F64,
  pace: Int,
  missed: Int?,
  repeats: Bool,
) -> Log {
  var sensors = three_sensors
  sensors[2].mount = mount
  log = turn_about(pivot, sensors, steady_turn(90, rate, start), (_, _) => Point {})
  slowed(log, 2, pace, repeats, missed: missed)
}

const aft = Mount { forward: -30_000 }
const fore = Mount { forward: 30_000 }

test "a slow sensor that misses a reading in a turn isn't blamed, with repeats or with blanks" {
  expect labels(slow_in_turn(aft, fore, 0, 1.0, 8, 40, each(true, false))).is_empty()
}

type Start = Int where 0 <= it <= 89
type Pace = Int where 1 <= it <= 10
type Rate = Int where -300 <= it <= 300

test "nor is it doubted or listed, whatever its pace, and whenever the turn begins" (
  mount: (Place, Place),
  pivot: (Place, Place),
  start: Start,
  rate: Rate,
  pace: Pace,
  missed: Start,
) {
  log = slow_in_turn(
    Mount { forward: mount.0 * 1000, starboard: mount.1 * 1000 },
    Mount { forward: pivot.0 * 1000, starboard: pivot.1 * 1000 },
    start,
    F64(rate) / 10.0,
    pace,
    missed - missed % pace,
    true,
  )
  expect replay(log, tolerance).all(it => it.verdict() == :agreed)
  expect labels(log).is_empty()
}

test "a slow sensor that has long been steady isn't suspected when a turn begins" {
  expect labels(slow_in_turn(aft, Mount {}, 40, 1.0, 8, none, true)).is_empty()
}

// The wire repeats its reading of second 40 for `length` seconds, and then takes up its pace again.
fn held_for(pace: Int, length: Int) -> Log {
  var log = slow_in_turn(aft, fore, 0, 1.0, pace, none, true)
  fast = slow_in_turn(aft, fore, 0, 1.0, 1, none, true)
  for at in 41..90 {
    taken = if at <= 40 + length { 40 } else { at - (at - 41 - length) % pace }
    log.rows[at].readings[2] = fast.rows[taken].readings[2]
  }

  log
}

test "a repeat is an old reading for twice its sensor's pace, or 10 seconds, and no longer" {
  (pace, longest) = each((1, 10), (4, 10), (8, 16), (10, 20))
  expect labels(held_for(pace, longest)).is_empty()
  for length in [longest, longest + 1] {
    log = held_for(pace, length)
    row = log.rows[40 + length]
    heading = if length == longest { 40.0 } else { row.heading }
    expected = row.readings[2]?.minus(mount_at(aft, Point {}, heading))
    expect track(log, 2)[40 + length]?.fix.position == expected
  }
}

test "a slow sensor that repeats its reading for half a minute of a turn has frozen" {
  expect labels(held_for(each(1, 4, 8, 10), 30)) == ["Wire Froze 40-70"]
}

// The slack of a sensor that's mounted 10 m forward, in each row. `place` is in metres north.
fn slacks(seconds: Size, heading: fn(Int) -> F64, place: fn(Int) -> F64?) -> List<Int?> {
  sensors = [Sensor { ..three_sensors[0], mount: Mount { forward: 10_000 } }]
  log = log_of(sensors, seconds, heading, (_, at) => place(at).map(north))
  track(log, 0).map(each => each?.fix.slack)
}

type Degrees = Int where -9 <= it <= 9

test "an old reading's slack is the swing of a point 50 m out, and a first one's is more" (
  rate: Degrees,
  pace: Pace,
) {
  found = slacks(
    4 * pace,
    at => F64(at * rate).floor_mod(360.0),
    at => if at % pace == 0 { 0.0 } else { none },
  )
  before_the_log = arc(50 + 10, (pace - 1) * rate.abs()) else 0
  for at, slack in found {
    swung = arc(50, at % pace * rate.abs()) else 0
    expect slack == swung + if at < pace { before_the_log } else { 0 }
  }
}

test "the swing is that of the farthest sensor, if it's more than 50 m out" {
  var log = slow_in_turn(aft, Mount {}, 0, 1.0, 8, none, true)
  log.sensors[0].mount = Mount { forward: 48_000, starboard: -64_000 }
  expect track(log, 2)[23]?.fix.slack == arc(80, 7)
}

test "an old reading's slack for travel goes by the lesser of its last two speeds" {
  // Every 4 seconds it has gone 0.4, 0.8, 9 and 0.2 m.
  places = [0.0, 0.4, 1.2, 10.2, 10.4]
  found = slacks(20, _ => 0.0, at => places[at / 4])
  expect found.chunks(4).list().map(ages => ages.map(slack => slack else -1))
    == [[0, 0, 0, 0], [0, 0, 0, 0], [0, 100, 200, 300], [0, 200, 400, 600], [0, 50, 100, 150]]
}

test "a reading that goes on being repeated gets nothing for travel" {
  expect slacks(40, _ => 0.0, at => F64(min(at, 10))).all(slack => slack == 0)
}

test "a long run's slack is for the turn in twice its sensor's pace, at its own distance too" {
  log = slow_in_turn(aft, Mount {}, 41, 0.1, 8, 48, true)
  expect track(log, 2)[..=41].all(each => each?.fix.slack == 0)
  expect track(log, 2)[51]?.fix.slack == arc(50 + 30, 1)

  // This one outlasts the turn, but the next reading doesn't.
  held = track(held_for(4, 30), 2)
  expect held[40..=62].all(each => each?.fix.slack == 0)
  expect held[63..=70].all(each => each?.fix.slack == arc(50 + 30, 7))
}

test "a reading has to outlast a turn of 2 degrees to lose its slack" {
  for (turned, slack) in [(1.9, 1990), (2.0, 0)] {
    var log =
      log_of(sensors_on([0]), 70, at => if at < 30 { 0.0 } else { turned }, (_, _) => Point {})
    log.sensors[0].mount = Mount { forward: 10_000 }
    expect track(log, 0)[30]?.fix.slack == slack
  }
}

test "a turn isn't outlasted if the sensor was silent while the ship was turned away" {
  var log = slow_in_turn(aft, Mount {}, 80, 1.0, 10, none, true)
  for at in 30..60 {
    (log.rows[at].heading, log.rows[at].readings[2]) = (10.0, none)
  }

  expect track(log, 2)[89]?.fix.slack == arc(50 + 30, 9)
}

test "nor if the reading may be from before the log, when the ship lay as it does later" {
  log = log_of(sensors_on([0]), 70, at => F64(min(at, 9)), (_, _) => Point {})
  expect track(log, 0)[9]?.fix.slack == arc(50, 9 + 9)
  expect track(log, 0)[20]?.fix.slack == arc(50, 8)
}

// The ship is `ship` metres north. Each sensor reads at its own pace, with blanks or repeats
// between, and with a few millimetres of noise.
fn slow_on_the_move(paces: [Int], repeats: Bool, ship: fn(Int) -> F64) -> Log {
  log = mounted_apart(150, (_, at) => north(ship(at)).plus(Point { east: at }))
  all_slowed(log, paces, repeats)
}

test "no healthy sensor is blamed when the ship sets off, whether one is slow or two are" {
  paces = each([1, 8, 1], [1, 8, 8])
  expect labels(slow_on_the_move(paces, false, at => F64(max(at - 80, 0)) / 2.0)).is_empty()
}

test "nor when it turns about a point that's 100 m away" {
  var log = slow_in_turn(aft, Mount { forward: 100_000 }, 40, 0.5, 10, none, false)
  for at, edit row in log.rows { row.readings[2] = row.readings[2]?.plus(Point { east: at }) }
  expect labels(log).is_empty()
}

type Way = Int where -30 <= it <= 30
type Gathering = Int where 1 <= it <= 40

// It reaches up to 3 m a second, in as little as a second, and may lose way again as quickly.
test "a ship that sets off, and keeps going for half a minute, puts no sensor in doubt" (
  paces: (Pace, Pace, Pace),
  repeats: Bool,
  start: Onset,
  tenths: Way,
  gathering: Gathering,
  stops: Bool,
) {
  var ship: List<F64> = [0.0]
  for at in 1..150 {
    until = if stops { start + 2 * gathering + 30 - at } else { gathering }
    share = F64(min(at - start, until).clamp(0, gathering)) / F64(gathering)
    ship.push(ship[at - 1] + share * F64(tenths) / 10.0)
  }

  log = slow_on_the_move([paces.0, paces.1, paces.2], repeats, at => ship[at])
  expect replay(log, tolerance).all(it => it.verdict() == :agreed)
}

test "slack for setting off takes the word of another source, and of the sensor's next reading" {
  // S0 reads every 4 seconds, and has moved `own` metres by second 8. S1 moves a metre a second.
  (source, own, expected) = each(
    (1, 9.0, [0, 1000, 2000, 3000]),
    (1, 1.5, [0, 1000, 1500, 1500]),
    (1, 0.0, [0, 0, 0, 0]),
    (0, 9.0, [0, 0, 0, 0]),
  )
  log = log_of(
    sensors_on([0, source, 2]),
    12,
    _ => 0.0,
    (i, at) => match i {
      0 => if at % 4 != 0 {
        none
      } else {
        north(if at == 8 { own } else { 0.0 })
      }
      1 => north(F64(max(at - 4, 0)))
      else => north(0.0)
    },
  )
  expect track(log, 0)[4..8].map(it => it?.fix.slack else -1) == expected
}
