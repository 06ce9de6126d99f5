// A sensor that repeats its readings may have taken one while the log has no rows.
import ./geometry { Mount, Point }
import ./helpers {
  Habit, arc, findings_in, mounted_apart, north, report_on, report_rows, slowed, steady_turn,
  three_sensors, three_together, tolerance, turn_about, without_rows,
}
import ./log { Log }
import ./replay { replay }

// The ship turns by a degree a second. Wire is 30 m aft, and is this many metres out from 104 on.
fn turning(error: F64) -> Log {
  var sensors = three_together
  sensors[2].mount = Mount { forward: -30_000 }
  turn_about(
    Mount {},
    sensors,
    steady_turn(300, 1.0),
    (i, at) => north(if i == 2 and at >= 104 { error } else { 0.0 }),
  )
}

test "a slow sensor isn't blamed in a turn just after missing rows, whether or not they're a gap" {
  log = slowed(turning(0.0), 2, 8, true)
  expect report_rows(without_rows(log, 100, 110)) == ["00:01:40  No rows, for 11 s"]
  expect report_rows(without_rows(log, 104, 110)) == []
}

test "one that changes in every row is outvoted in the first row after them" {
  expect report_on(without_rows(turning(5.0), 104, 110))[1..] == [
    "00:01:51  Wire: Jumped, 5.0 m, for 3 min 8 s",
    "It stepped 5.0 m north, and was up to 5.0 m out. Outvoted from 00:01:51.",
  ]
}

type Place = Int where -35 <= it <= 35
type Second = Int where 0 <= it <= 119
type Rate = Int where -300 <= it <= 300
type Length = Int where 1 <= it <= 60

// It reads at least every 10 seconds, so it always has a vote.
type Brisk = Habit where it.pace <= 10

data Hole { first: Second, length: Length }
type Holes = List<Hole> where 1 <= it.size <= 3

// The last ten seconds are always kept. A hole at the start leaves a reading that's older than the
// log.
fn recorded(take log: Log, habits: (Brisk, Brisk, Brisk), holes: Holes) -> Log {
  for i, it in [habits.0, habits.1, habits.2] {
    log = slowed(log, i, it.pace, it.repeats, it.phase)
  }

  for it in holes {
    log = without_rows(log, it.first, min(it.first + it.length - 1, 109))
  }

  log
}

fn expect_no_doubt(log: Log) {
  expect replay(log, tolerance).all(it => it.verdict() is :agreed | :unchecked)
  expect findings_in(log).all(it => it.event is :no_rows(_) | :silent)
}

test "no turn on the spot puts a healthy sensor in doubt, whichever rows are missing" (
  pivot: (Place, Place),
  start: Second,
  rate: Rate,
  habits: (Brisk, Brisk, Brisk),
  holes: Holes,
) {
  about = Mount { forward: pivot.0 * 1000, starboard: pivot.1 * 1000 }
  headings = steady_turn(120, F64(rate) / 10.0, start)
  log = turn_about(about, three_sensors, headings, (_, _) => Point {})
  expect_no_doubt(recorded(log, habits, holes))
}

type Way = Int where -30 <= it <= 30

test "nor does steady travel, of up to 3 m a second" (
  tenths: Way,
  habit: Brisk,
  first: Length,
  length: Length,
) {
  log = mounted_apart(180, (_, at) => north(F64(at * tenths) / 10.0))
  slow = slowed(log, 2, habit.pace, habit.repeats, habit.phase)
  expect_no_doubt(without_rows(slow, 30 + first, 29 + first + length))
}

test "a changed reading gets slack for the turn in the missing rows, and no other new one gets any" {
  (pace, repeats, expected) = each((8, true, arc(50 + 30, 8)), (1, true, 0), (3, false, 0))
  instants = replay(without_rows(slowed(turning(0.0), 2, pace, repeats), 104, 110), tolerance)
  for row, instant in instants {
    if row == 0 or instant.placed(2)?.first_row != row { continue }
    expect instant.placed(2)?.fix.slack == if instant.time == 111_000 { expected } else { 0 }
  }
}

test "a jump that's past that slack is outvoted at once, and a smaller one at the next reading" {
  (size, caught) = each((30.0, "00:01:51"), (5.0, "00:01:52"))
  lines = report_on(without_rows(slowed(turning(size), 2, 8, true), 100, 110))
  expect lines.count(it => it.contains("Wire: ")) == 1
  expect lines.any(it => it.ends_with("Outvoted from {caught}."))
}
