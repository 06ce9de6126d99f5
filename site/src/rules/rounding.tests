import ./geometry { Mount, Point }
import ./helpers {
  all_slowed, in_rounded_degrees, labels, log_of, north_only, rounded, steady_turn, three_sensors,
  turn_about, with_origin,
}
import ./log { Log }

// Two minutes in which the ship turns about `pivot`, which stays at `spot`.
fn turning(pivot: Mount, spot: Point, rate: F64, start: Int = 0) -> Log {
  var sensors = three_sensors
  sensors[0].mount = Mount { forward: 30_000 }
  sensors[1].mount = Mount { forward: -30_000 }
  sensors[2].mount = Mount { starboard: 10_000 }
  turn_about(pivot, sensors, steady_turn(120, rate, start), (_, _) => spot)
}

test "a turn in whole metres casts no suspicion on the sensor that the ship turns about" {
  log = rounded(turning(Mount { forward: 30_000 }, Point {}, 1.0), [0, 1, 2])
  expect log.rows[30].readings
    == [Point {}, Point.from_metres(-52.0, -30.0), Point.from_metres(-31.0, -6.0)]
  expect labels(log) == []
}

type Near = Int where -1000 <= it <= 1000
type Rate = Int where -100 <= it <= 100
type Pace = Int where 1 <= it <= 10
type Start = Int where 0 <= it <= 80

// The pivot is within a metre of the GPS, or else 20 times as far.
test "nor does any turn on the spot, wherever the grid's lines fall and whichever sensors are slow" (
  off: (Near, Near),
  is_far: Bool,
  spot: (Near, Near),
  start: Start,
  rate: Rate,
  paces: (Pace, Pace, Pace),
  repeats: Bool,
) {
  scale = if is_far { 20 } else { 1 }
  pivot = Mount { forward: 30_000 + scale * off.0, starboard: scale * off.1 }
  exact = turning(pivot, Point { north: spot.0, east: spot.1 }, F64(rate) / 10.0, start)
  expect labels(all_slowed(rounded(exact, [0, 1, 2]), [paces.0, paces.1, paces.2], repeats)) == []
}

test "nor one in which only the others are in whole metres" (spot: (Near, Near), rate: Rate) {
  exact =
    turning(Mount { forward: 30_000 }, Point { north: spot.0, east: spot.1 }, F64(rate) / 10.0)
  expect labels(rounded(exact, [1, 2])) == []
}

test "nor one in which only the sensor beside the pivot is" {
  exact = turning(Mount { forward: 30_700 }, Point {}, 1.5)
  expect labels(rounded(exact, [0])) == []
}

test "a freeze in a log with decimals is listed once the others move over half a metre" {
  // The GPS is frozen from the first row, and only by chance on a whole metre.
  (moved, expected) = each((490, 0), (510, 1))
  rate = each(0.0, 1.0)
  var log = turning(Mount { forward: 30_000 }, Point {}, rate)
  for edit row in log.rows[60..] {
    for i in [1, 2] {
      row.readings[i] = row.readings[i]?.plus(Point { north: moved })
    }
  }

  expect labels(log) == List.filled(expected, Text("GPS May have frozen 0-119"))
}

test "on a steady heading, that's so even if the others are in whole metres" {
  log = north_only(70, (i, at) => if i == 2 { 0.25 } else { F64(at / 50) })
  expect labels(log) == ["Wire May have frozen 0-69"]
}

test "a freeze in whole metres is listed once rounding can't explain it" {
  (moved, expected) = each((2, 0), (3, 1))
  log = north_only(70, (i, at) => if i == 2 { 0.0 } else { F64(at / 50 * moved) })
  expect labels(log) == List.filled(expected, Text("Wire May have frozen 0-69"))
}

const five_decimals = 100_000
const thousandths_of_a_minute = 60_000

test "whole metres are still known for what they are once they're shifted" {
  exact = turning(Mount { forward: 30_000 }, Point {}, 1.0)
  expect labels(with_origin(with_origin(rounded(exact, [0, 1, 2]), 1, 80, -40), 2, 5, 12)) == []
}

test "a turn about a point beside a receiver in five decimals casts no suspicion on it" {
  exact = turning(Mount { forward: each(30_250, 30_500, 30_900) }, Point {}, 2.0)
  expect labels(in_rounded_degrees(exact, 0, each(0.0, 58.5), five_decimals)) == []
}

type Latitude = Int where -80 <= it <= 80
type Form = decimals | whole | degrees

// A long search, as with --for, can meet README.md's limit on shifts between rounded sensors: a
// few Undecided rows, with nobody blamed. The test after this one keeps such a turn.
test "nor does any turn on the spot, with the others in decimals, whole metres or degrees" (
  off: (Near, Near),
  is_far: Bool,
  spot: (Near, Near),
  start: Start,
  rate: Rate,
  latitude: Latitude,
  in_minutes: Bool,
  forms: (Form, Form),
  paces: (Pace, Pace, Pace),
  repeats: Bool,
) {
  scale = if is_far { 20 } else { 1 }
  var log = turning(
    Mount { forward: 30_000 + scale * off.0, starboard: scale * off.1 },
    Point { north: spot.0, east: spot.1 },
    F64(rate) / 10.0,
    start,
  )
  log = all_slowed(log, [paces.0, paces.1, paces.2], repeats)
  parts = if in_minutes { thousandths_of_a_minute } else { five_decimals }
  for i, form in [Form.degrees, forms.0, forms.1] {
    if form == :whole { log = rounded(log, [i]) }
    if form == :degrees { log = in_rounded_degrees(log, i, F64(latitude), parts) }
  }

  expect labels(log) == []
}

// This is README.md's limit on shifts. Rounding puts Sonar's and Wire's over 2 m apart.
test "whole metres that are lined up with a slow, coarse receiver may be undecided, but aren't blamed" {
  var log = turning(Mount { forward: 30_000, starboard: 273 }, Point { east: -741 }, 8.7)
  log = all_slowed(log, [9, 1, 2], false)
  log = rounded(in_rounded_degrees(log, 0, 0.0, thousandths_of_a_minute), [1, 2])
  expect labels(log).all(it => it.starts_with("Sonar and Wire Undecided"))
}

test "a frozen receiver is listed once the others move farther than its rounding explains" {
  (parts, moved, expected) = each(
    (five_decimals, 1600, 0),
    (five_decimals, 1650, 1),
    (100 * five_decimals, 490, 0),
    (100 * five_decimals, 510, 1),
  )
  var log = turning(Mount { forward: 30_000 }, Point { north: 1200 }, 1.0)
  for edit row in log.rows[60..] {
    for i in [1, 2] {
      row.readings[i] = row.readings[i]?.plus(Point { north: moved })
    }
  }

  expect labels(in_rounded_degrees(log, 0, 58.5, parts))
    == List.filled(expected, Text("GPS May have frozen 0-119"))
}

type Sway = Int where 0 <= it <= 30
type Yaw = Int where 0 <= it <= 10

// The ship sways by up to 3 m, and yaws by up to a degree, which the log gives in whole degrees.
test "no healthy sensor is suspected for rounded degrees, whatever the ship and its heading do" (
  spot: (Near, Near),
  sway: (Sway, Sway),
  yaw: Yaw,
  latitude: Latitude,
  in_minutes: Bool,
  others_too: (Bool, Bool),
) {
  var log = log_of(
    three_sensors,
    240,
    at => (F64(yaw) / 10.0 * (F64(at) / 40.0).sin()).round().floor_mod(360.0),
    (_, at) => Point.from_metres(
      F64(sway.0) / 10.0 * (F64(at) / 23.0).sin(),
      F64(sway.1) / 10.0 * (F64(at) / 31.0).sin(),
    ).plus(Point { north: spot.0, east: spot.1 }),
  )
  parts = if in_minutes { thousandths_of_a_minute } else { five_decimals }
  for i, is_in_degrees in [true, others_too.0, others_too.1] {
    if is_in_degrees { log = in_rounded_degrees(log, i, F64(latitude), parts) }
  }

  expect labels(log) == []
}

test "on a steady heading, whole metres get no allowance for being beside degrees" {
  log = north_only(130, (i, at) => match i {
    0 => F64(at / 100) * 2.3
    1 => F64(at / 100) * 0.6 + 0.25
    else => 0.0
  })

  expect labels(in_rounded_degrees(log, 0, 58.5, five_decimals)) == ["Wire May have frozen 0-129"]
}
