import ./geometry { Mount }
import ./helpers {
  all_slowed, labels, log_of, north, rounded, steady_turn, three_sensors, tolerance, turn_about,
  with_origin,
}
import ./lineup { line_up }

// These rows are cut off the start, so that a first repeat can be older than the log.
const lead = 20

// The log with slow sensors, each at its pace and phase. Sonar and Wire have their own origins.
fn recorded(take log: Log, paces: [Int], repeats: Bool, phases: List<Int>) -> Log {
  log = all_slowed(log, paces, repeats, phases)
  log.rows.remove_range(0, lead)
  with_origin(with_origin(log, 1, 80, -40), 2, 5, 12)
}

// The ship turns about `pivot` from the second `start`, which may be before the log begins.
fn turning(pivot: Mount, start: Int, rate: F64) -> Log {
  turn_about(pivot, three_sensors, steady_turn(140, rate, start), (_, _) => Point {})
}

// How far the worse of the two shifts is from the truth, or none if either is refused.
fn error(log: Log) -> Int? {
  [_, :shifted(sonar), :shifted(wire)] = line_up(log, tolerance).linings else return none
  max(
    sonar.plus(Point.from_metres(80.0, -40.0)).length(),
    wire.plus(Point.from_metres(5.0, 12.0)).length(),
  )
}

test "slow sensors that never read in the same row are still lined up truly, in a turn" {
  exact = turning(Mount { starboard: 45_000 }, 0, each(1.0, 9.0))
  log = recorded(exact, [10, 10, 1], each(true, false), [3, 8, 0])
  expect (error(log) else 9999) <= 5 and labels(log) == []
}

test "and on a ship that travels" {
  yaw = each(0.0, 1.0)
  moving =
    log_of(three_sensors, 140, at => 90.0 + yaw * (F64(at) / 3.0).sin(), (_, at) => north(F64(at)))
  expect (error(recorded(moving, [10, 10, 7], false, [3, 8, 0])) else 9999) <= 5
}

type Place = Int where -35_000 <= it <= 35_000
type Pace = Int where 1 <= it <= 10
type Rate = Int where -100 <= it <= 100
type Start = Int where 0 <= it <= 110

test "no turn on the spot makes a sensor look wrong that's lined up in it, whatever their paces" (
  pivot: (Place, Place),
  start: Start,
  rate: Rate,
  paces: (Pace, Pace, Pace),
  phases: (Pace, Pace, Pace),
  repeats: Bool,
  minute: Start,
  is_whole: Bool,
) {
  exact = turning(Mount { forward: pivot.0, starboard: pivot.1 }, start, F64(rate) / 10.0)
  var log = recorded(
    if is_whole { rounded(exact, [0, 1, 2]) } else { exact },
    [paces.0, paces.1, paces.2],
    repeats,
    [phases.0, phases.1, phases.2],
  )
  log.minute = (lead + minute) * 1000
  expect labels(log) == []
  expect is_whole or (error(log) else 9999) <= 500
}

test "a yaw that swings out and nearly back between two readings doesn't magnify their difference" {
  // The ship creeps 0.1 m between the GPS's readings, which are 0.1° apart. Sonar's are 3° from
  // both.
  log = log_of(
    three_sensors,
    140,
    at => F64(at) / 100.0 + if at % 10 == 8 { 3.0 } else { 0.0 },
    (_, at) => north(F64(at) / 100.0),
  )
  expect (error(recorded(log, [10, 10, 1], false, [3, 8, 0])) else 9999) <= 5
}
