// One sensor's fault, on a ship that moves, while a healthy one is slow.
import ../geometry { Mount, Point }
import ../helpers {
  Habit, east, findings_in, north, report_on, report_rows, slowed, steady_turn, three_together,
  turn_about,
}
import ../log { Log }

type Way = travels(tenths: Speed) | turns(tenths: Speed)
type Speed = Int where -30 <= it <= 30

// The ship goes north by some tenths of a metre a second, or turns by as many of a degree about a
// point 30 m forward. GPS has this error.
fn under_way(seconds: Size, way: Way, error: fn(Int) -> Point) -> Log {
  (speed, rate) = match way {
    :travels(tenths) => (tenths, 0)
    :turns(tenths) => (0, tenths)
  }

  turn_about(
    Mount { forward: if way is :turns(_) { 30_000 } else { 0 } },
    three_together,
    steady_turn(seconds, F64(rate) / 10.0),
    (i, at) => north(F64(at * speed) / 10.0).plus(if i == 0 { error(at) } else { Point {} }),
  )
}

test "one jump is one fault, however the ship moves between a slow sensor's readings" {
  (way, pace, repeats) =
    each((Way.travels(10), 8, false), (Way.turns(20), 8, false), (Way.travels(5), 15, true))
  log = slowed(
    under_way(600, way, at => east(if 200 <= at < 500 { 20.0 } else { 0.0 })),
    1,
    pace,
    repeats,
  )
  expect report_rows(log, each(0, 10)) == ["00:03:20  GPS: Jumped, 20.0 m, for 5 min"]
  expect report_on(log).last()?.starts_with("It stepped 20.0 m east, and was up to 20.0 m out.")
    == true
}

test "a real second jump is still listed" {
  log = under_way(600, :travels(10), at => east(match at {
    200..=349 => 20.0
    350..=499 => 40.0
    else => 0.0
  }))

  expect report_rows(slowed(log, 1, 8, false)) == [
    "00:03:20  GPS: Jumped, 20.0 m, for 2 min 30 s",
    "00:05:50  GPS: Jumped, 20.0 m, for 2 min 30 s",
  ]
}

test "a drift gets no jumps" {
  log = slowed(under_way(900, :travels(10), at => east(F64(max(at - 200, 0)) / 60.0)), 1, 8, false)
  expect report_rows(log) == ["00:03:20  GPS: Drifted, 11.7 m, for 11 min 39 s"]
  expect report_on(log).last()?.starts_with("It slid east,") == true
}

test "nor does a slow sensor's wild fix give it one" {
  var log = under_way(900, :travels(10), at => east(F64(max(at - 200, 0)) / 60.0))
  wild = Point.toward(F64(each(0..12)) * 30.0, each(12.0, 16.0))
  row = each(568, 656, 824)
  log.rows[row].readings[1] = log.rows[row].readings[1]?.plus(wild)
  expect report_rows(slowed(log, 1, 8, false)).filter(it => it.contains("  GPS: "))
    == ["00:03:20  GPS: Drifted, 11.7 m, for 11 min 39 s"]
}

test "the last readings of two slow sensors add nothing to its size" {
  log = under_way(900, :travels(20), at => east(F64(max(at - 200, 0)) / 30.0))
  expect report_rows(slowed(slowed(log, 1, 10, false), 2, 10, false))[0]
    .starts_with("00:03:20  GPS: Drifted, 23.0 m")
}

type Onset = Int where 100 <= it <= 140
type Metres = Int where 6 <= it <= 30

// A drift reaches its size in 200 seconds. A second jump comes 150 seconds after the first.
type Mishap = jump | two_jumps | drift

// Wire reads in every row, or keeps Sonar's pace.
test "a fault has its own kind, onset and size, whatever the pace of the healthy sensors" (
  way: Way,
  habit: Habit,
  is_wire_slow: Bool,
  mishap: Mishap,
  onset: Onset,
  size: Metres,
  bearing: u8,
) {
  step = Point.toward(F64(bearing) * 1.5, F64(size))
  var log = under_way(
    400,
    way,
    at => Point.toward(
      F64(bearing) * 1.5,
      F64(size) * match mishap {
        _ if at < onset => 0.0
        :drift => F64(at - onset) / 200.0
        :two_jumps if at >= onset + 150 => 2.0
        else => 1.0
      },
    ),
  )

  // The ship creeps a millimetre a second, so that no two of a slow sensor's readings are alike.
  for at, edit row in log.rows {
    row.readings = row.readings.map(it => it?.plus(Point { east: at }))
  }

  log = slowed(log, 1, habit.pace, habit.repeats, habit.phase)
  if is_wire_slow { log = slowed(log, 2, habit.pace, true, habit.phase) }
  found = findings_in(log).filter_map(it => if it.event is :fault(fault) { fault } else { none })
  expect found.size == if mishap == :two_jumps { 2 } else { 1 }
  for i, fault in found {
    expect fault.sensor == 0
    if mishap == :drift {
      expect fault.pattern is :drifted(_) and (fault.onset - onset).abs() <= 5
    } else {
      expect fault.onset == onset + 150 * i
      expect fault.pattern is :jumped(it) and it.minus(step).is_within(500)
    }
  }
}
