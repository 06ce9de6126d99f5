import ./findings { duration }
import ./helpers { findings_in, north_only, three_sensors, tolerance }
import ./log { Log }
import ./replay { replay }
import ./report
import ./units { clock, distance, period }
import ./wording

// A minute in which the sonar reads at the given seconds, and the wire may jump 9 m at second 20.
fn minute(has_jump: Bool, sonar_reads: fn(Int) -> Bool) -> Log {
  north_only(60, (i, at) => match i {
    1 if not sonar_reads(at) => none
    2 if has_jump and at >= 20 => 9.0
    else => 0.0
  })
}

fn outline(log: Log) -> List<Text> {
  instants = replay(log, tolerance)
  findings_in(log).map(it => {
    (onset, lasted) = (instants[it.rows.first].time, duration(instants, it.rows))
    size = it.size().map(length => " {distance(length)}") else ""
    "{clock(onset)} {wording.names(three_sensors, it.sensors)} {wording.label(it)}{size}, {period(lasted)}"
  })
}

const wire_jump = "00:00:20 Wire Jumped 9.0 m, 39 s"

test "a slow sensor's last reading stands to the end of the log" {
  log = minute(true, at => at % 5 == 0)
  instants = replay(log, tolerance)
  expect outline(log) == [wire_jump]
  expect report.headline(findings_in(log), instants, 0) == "1 fault found"
  expect instants[59].standing(2) == :outvoted
}

test "a slow sensor that misses a reading has no vote from when it was due" {
  log = minute(true, at => at % 5 == 0 and at != 30)
  instants = replay(log, tolerance)
  expect outline(log) == [wire_jump, "00:00:30 GPS and Wire Undecided 9.0 m, 5 s"]
  expect instants[29].standing(2) == :outvoted and instants[35].standing(2) == :outvoted
}

test "a slow sensor's silence starts when its next reading was due" {
  expect outline(minute(false, at => at % 5 == 0 and at <= 25)) == ["00:00:30 Sonar Silent, 29 s"]
}

test "a reading stands for ten seconds at most, however slow its sensor is" {
  log = minute(false, at => at % 15 == 0)
  instants = replay(log, tolerance)
  expect instants[10].standing(1) == :agreed
  expect instants[11..=14].all(it => it.standing(1) is none)
  expect outline(log).is_empty()
}

test "a sensor that reads in every row loses its vote at its first blank" {
  expect outline(minute(true, at => at != 30))
    == [wire_jump, "00:00:30 GPS and Wire Undecided 9.0 m, 1 s"]
}

// These count rows.
type Wait = Int where 1 <= it <= 24
type Waits = List<Wait> where it.size <= 6

type RowLength = Int where 100 <= it <= 2000

// Whether the sonar has a vote at each of these times, if it reads in just the given rows.
fn votes(times: [Int], read_rows: [Int]) -> List<Bool> {
  var log = north_only(times.size, (i, at) => if i != 1 or read_rows.has(at) { 0.0 } else { none })
  for at, time in times { log.rows[at].time = time }
  replay(log, tolerance).map(instant => instant.standing(1) is not none)
}

// Most waits are `usual`, so the test knows when each reading is due without working it out.
test "a sensor votes until its next reading is due or a little late, and for 10 s at most" (
  usual: Wait,
  odd_waits: Waits,
  tail: Wait,
  row_length: RowLength,
) {
  var read_rows = List<Int>(), expected = List<Bool>()
  waits = [usual] + odd_waits.flat_map(wait => [wait, usual])
  for i, wait in waits + [tail] {
    read_rows.push(expected.size)
    comes_in_time = i < waits.size and 2 * wait <= 3 * usual and wait * row_length <= 10_000
    for age in 0..wait {
      expected.push(age * row_length <= 10_000 and (age < usual or comes_in_time))
    }
  }

  expect votes(List.filled_by(expected.size, at => at * row_length), read_rows) == expected
}

type Offset = Int where 1 <= it <= 999

test "rows that another sensor adds between its readings never cost a sensor its vote" (
  offset: Offset,
  every_nth: Wait,
) {
  var times = List<Int>(), read_rows = List<Int>()
  for at in 0..=2 * every_nth {
    read_rows.push(times.size)
    times.push(at * second)
    if at % every_nth == 0 { times.push(at * second + offset) }
  }

  expect votes(times, read_rows).all(has_vote => has_vote)
}

type Jitter = Int where -100 <= it <= 100

test "a sensor that reads in every row has no vote at a blank, even in a row that comes early" (
  rows: List<(Jitter, Bool)>,
) {
  // Each blank follows three readings, so reading in every row is still what it usually does.
  var times: List<Int> = [0], expected: List<Bool> = [true]
  for (jitter, is_read) in rows + [(-100, false)] {
    for _ in 0..3 { times.push(times[times.size - 1] + second) }
    times.push(times[times.size - 1] + second + jitter)
    expected += [true, true, true, is_read]
  }

  read_rows = List.filled_by(times.size, at => at).filter(at => expected[at])
  expect votes(times, read_rows) == expected
}
