import ./geometry { Point }
import ./helpers { log_of, north, report_on, sensors_on, tolerance, with_gap }
import ./replay { replay }
import ./units { clock, period }
import ./log { Log }

// The bow swings this far each way, and S1 is `jump` metres out from second 30.
fn yawing(yaw: F64, jump: F64) -> Log {
  log_of(
    sensors_on([0, 1, 2]),
    120,
    at => if at % 2 == 0 { (-yaw).floor_mod(360.0) } else { yaw },
    (i, at) => north(if i == 1 and at >= 30 { jump } else { 0.0 }),
  )
}

fn note(length: Str, widest: Str, when: Str) -> Text {
  "For {length} in all, the sensors agree only by the slack that old readings get. They were up to {widest} apart, first at {when}. A fault could be hidden there."
}

test "sensors that are 6 m apart get a note under the headline, and no finding" {
  expect report_on(yawing(3.0, 6.0))
    == ["No faults found.", note("1 min 29 s", "6.0 m", "00:00:30")]
}

test "without the yaw there's a jump, and no note" {
  expect report_on(yawing(0.0, 6.0))[..2]
    == ["1 fault found.", "00:00:30  S1: Jumped, 6.0 m, for 1 min 29 s"]
}

type Metres = Int where 0 <= it <= 9
type Rows = Int where 3 <= it <= 20
type SourceNumber = Int where 0 <= it <= 2

// The bow swings by `yaw` degrees in each row. A gap may come first.
data Spell { rows: Rows, places: (Metres, Metres, Metres), yaw: u8, has_gap: Bool }
type Spells = List<Spell> where 1 <= it.size <= 6

test "the note counts just the rows whose sensors are too far apart, with no vote to say so" (
  spells: Spells,
  sources: (SourceNumber, SourceNumber),
) {
  rows = spells.flat_map(it => List.filled(it.rows, it))
  places = rows.map(it => [Int(it.places.0), it.places.1, it.places.2])
  var log = log_of(
    sensors_on([0, sources.0, sources.1]),
    rows.size,
    at => F64(at % 2 * Int(rows[at].yaw)),
    (i, at) => north(F64(places[at][i])),
  )
  for i in 1..spells.size {
    if spells[i].has_gap {
      log = with_gap(log, spells[..i].sum(it => Int(it.rows)), 100)
    }
  }

  instants = replay(log, tolerance)
  widths = places.map(it => (it.max() else 0) - (it.min() else 0))
  hidden = List
    .filled_by(rows.size, at => at)
    .filter(at => widths[at] > 3 and instants[at].verdict() is :agreed | :unchecked)
  notes = report_on(log).filter(line => line.contains("slack"))
  if hidden.sorted_by(at => (-widths[at], at)).first() is some(first) {
    seconds = hidden.count(at => at < rows.size - 1)
    expect notes
      == [note(period(seconds * 1000), "{widths[first]}.0 m", clock(log.rows[first].time))]
  } else {
    expect notes.is_empty()
  }
}

test "even a fraction of a millimetre over the tolerance gets the note" {
  var log = yawing(3.0, 3.0)
  expect report_on(log) == ["No faults found."]
  for edit row in log.rows[30..] { row.readings[1] = Point { north: 3000, east: 1 } }
  expect report_on(log)[1..] == [note("1 min 29 s", "3.0 m", "00:00:30")]
}
