import ./geometry { Point }
import ./helpers {
  all_slowed, findings_in, log_of, mounted_apart, north, sensors_on, steady_turn, three_sensors,
  tolerance, turn_about,
}
import ./lineup { line_up }
import ./log { Log, Row }
import ./replay { replay }
import ./report
import ./units { clock }

fn found(seconds: Size, place: fn(Int, Int) -> F64?) -> List<Finding> {
  findings_in(mounted_apart(seconds, (i, at) => place(i, at).map(north)))
}

fn finding(event: Event, sensors: List<Int>, first: Int, last: Int) -> Finding {
  Finding { event, sensors, rows: Stretch { first, last } }
}

test "a healthy log has no findings, even if nothing in it ever changes" {
  expect found(120, (i, _) => F64(i) * 0.5).is_empty()
}

test "with one source gone, a jump in another is blamed on neither" {
  expect found(60, (i, at) => match i {
    2 if at >= 20 => none
    1 if at >= 30 => 7.0
    else => 0.0
  }) == [finding(:silent, [2], 20, 59), finding(:undecided(:two_sources, 7000), [0, 1], 30, 59)]
}

test "of two sources, even one that's plainly frozen isn't blamed or suspected" {
  expect found(100, (i, at) => match i {
    0 => F64(at) / 10.0
    1 => 0.0
    else => none
  }) == [finding(:silent, [2], 0, 99), finding(:undecided(:two_sources, 9900), [0, 1], 31, 99)]
}

test "three sources in three places have no majority" {
  expect found(20, (i, at) => if at >= 5 { F64(i) * 6.0 } else { 0.0 })
    == [finding(:undecided(:no_majority, 12_000), [0, 1, 2], 5, 19)]
}

test "a borderline dispute is listed, unless it's the fringe of a fault" {
  expect found(20, (i, _) => F64(i) * 2.0)
    == [finding(:undecided(:borderline, 4000), [0, 2], 0, 19)]
  drift = found(200, (i, at) => if i == 2 { F64(max(at - 50, 0)) / 20.0 } else { F64(i) })
  expect drift.map(it => (it.sensors[0], it.rows.first, it.telling_row(), it.size() else 0))
    == [(2, 50, 131, 6950)]
}

test "a still reading among moving ones may be frozen" {
  expect found(90, (i, at) => F64(if i == 2 { min(at, 20) } else { at }) / 50.0)
    == [finding(:maybe_frozen, [2], 20, 89)]
}

test "so may one among slow ones" {
  expect found(90, (i, at) => match i {
    2 => F64(min(at, 20)) / 50.0
    _ if at % 5 == 0 => F64(at) / 50.0
    else => none
  }) == [finding(:maybe_frozen, [2], 20, 89)]
}

// After 20 seconds the ship turns about one of its sensors, whose reading so never changes. Each
// sensor reads at its own pace, with blanks or repeats between.
fn found_in_turn(pivot: Int, paces: [Int], rate: F64, repeats: Bool = false) -> List<Finding> {
  about = three_sensors[pivot].mount
  turn = turn_about(about, three_sensors, steady_turn(80, rate, start: 20), (_, _) => Point {})
  findings_in(all_slowed(turn, paces, repeats))
}

test "the sensor that the ship turns about isn't suspected, when the others are slow" {
  expect found_in_turn(0, [1, 15, 15], 0.5).is_empty()
  expect found_in_turn(0, [1, 5, 5], 0.5).is_empty()
}

type Pivot = Int where 0 <= it <= 2
type Pace = Int where 1 <= it <= 20
type Rate = Int where -100 <= it <= 100

test "a turn on the spot leaves nothing to report, whichever sensors are slow" (
  pivot: Pivot,
  paces: (Pace, Pace, Pace),
  rate: Rate,
  repeats: Bool,
) {
  expect found_in_turn(pivot, [paces.0, paces.1, paces.2], F64(rate) / 10.0, repeats).is_empty()
}

test "a short silence isn't listed" {
  expect found(40, (i, at) => if i == 0 and 5 <= at < 14 { none } else { 0.0 }).is_empty()
  expect found(40, (i, at) => if i == 0 and 5 <= at < 15 { none } else { 0.0 })
    == [finding(:silent, [0], 5, 14)]
}

test "a third source that returns gives a fault its onset, but no blame for the time between" {
  log = mounted_apart(90, (i, at) => match i {
    2 if 20 <= at < 60 or at >= 75 => none
    1 if at >= 30 => north(7.0)
    else => north(0.0)
  })

  instants = replay(log, tolerance)
  [fault] = findings(instants, line_up(log, tolerance), tolerance)
      .filter(it => it.event is :fault(_))
    else panic("there should be one fault")
  expect fault.rows == Stretch { first: 30, last: 74 }
  expect fault.witnessed_rows(instants) == Stretch { first: 60, last: 74 }
  expect report.account(fault, three_sensors, instants).ends_with(
    "Outvoted from 00:01:00. For part of this time only two sources remained, and the vote blamed neither."
  )
}

// What a sensor gives in one row. A new reading is in metres on a small grid.
type Step = Int where -4 <= it <= 4
type Cell = blank | repeat | new(Step, Step)
data DrawnRow { wait: u16, heading: u8, cells: List<Cell> }

test "any log has a report, in which each fault starts by the time that it's caught" (
  sources: List<Source>,
  drawn: List<DrawnRow>,
) {
  if sources.is_empty() or drawn.size < 2 { return }
  sensors = sensors_on(sources[..min(sources.size, 8)].map(source => Int(source)))
  var rows = List<Row>()
  for it in drawn {
    readings: List<Point?> = List.filled_by(sensors.size, i => match it.cells.get(i) else :repeat {
      :blank => none
      :repeat => rows.last()?.readings[i]
      :new(ahead, aside) => Point.from_metres(F64(ahead), F64(aside))
    })

    time = (rows.last()?.time else 0) + 1 + Int(it.wait)
    rows.push(Row { time, heading: F64(it.heading % 4), readings })
  }

  log = Log { sensors, rows }
  instants = replay(log, tolerance)
  all = findings(instants, line_up(log, tolerance), tolerance)
  expect all.map(it => it.rows.first) == all.map(it => it.rows.first).sorted()
  for it in all {
    expect 0 <= it.rows.first <= it.telling_row() <= it.rows.last < rows.size
    onset = if it.event is :no_rows(length) {
      rows[it.rows.last].time - length
    } else {
      rows[it.rows.first].time
    }

    expect report.write_report("", line_up(log, tolerance), instants, [it], tolerance, 0)
      .contains(clock(onset))
  }
}

test "suspicion takes 30 seconds of stillness" {
  for (last, expected) in [(49, 0), (50, 1)] {
    all = found(70, (i, at) => F64(if i == 2 and at <= last { min(at, 20) } else { at }) / 25.0)
    expect all == List.filled(expected, finding(:maybe_frozen, [2], 20, 50))
  }
}

test "and over half a metre of movement, by two other sources" {
  for (gps, sonar, expected) in [(0.5, 0.5, 0), (0.501, 0.501, 1), (0.0, 2.0, 0)] {
    all = found(70, (i, at) => if at < 50 { 0.0 } else { [gps, sonar, 0.0][i] })
    expect all.count(it => it.sensors == [2]) == expected
  }
}

test "movement while the vote was split casts no suspicion" {
  all = found(70, (i, at) => if at < 50 { 0.0 } else { [9.0, -9.0, 0.0][i] })
  expect all == [finding(:undecided(:no_majority, 18_000), [0, 1, 2], 50, 69)]
}

test "a borderline dispute is only a fault's fringe if it's all within 10 seconds of it" {
  for start in [25, 26, 29, 30, 65, 66, 69, 70] {
    all = found(90, (i, at) => {
      error = if start <= at < start + 5 {
        F64(i) * 2.0
      } else if i == 2 and 40 <= at < 60 {
        9.0
      } else {
        0.0
      }

      error + F64(at % 2) / 100.0
    })

    expect all.any(it => it.event is :undecided(:borderline, _)) == not (30 <= start <= 65)
  }
}

test "a dispute is borderline if most sources agree on a position, though each has a quarrel" {
  for (places, impasse) in [
    ([0.0, 2.5, 5.0, 7.5], Impasse.borderline),
    ([0.0, 2.5, 6.0, 8.5], Impasse.no_majority),
  ] {
    log = log_of(sensors_on([0, 1, 2, 3]), 2, _ => 0.0, (i, _) => north(places[i]))
    expect impasse_at(replay(log, tolerance)[0]) == impasse
  }
}

test "a long borderline dispute is still listed if there's a wild reading somewhere in it" {
  all = found(600, (i, at) => if i == 2 and at == 590 { 20.0 } else { F64(i) * 2.0 })
  expect all.map(it => it.rows.first) == [0, 590]
  expect all[0] == finding(:undecided(:borderline, 4000), [0, 2], 0, 599)
}
