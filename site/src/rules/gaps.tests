import ./helpers { centered_log, labels, report_on, tolerance, with_gap }
import ./findings { findings }
import ./replay { replay }
import ./log { Log }
import ./units { clock, period }

// Two minutes of rows, an hour apart. The wire is 9 m out from the row `first` to the row `last`.
fn hour_apart(first: Int, last: Int) -> Log {
  with_gap(
    centered_log(120, (i, at) => if i == 2 and first <= at <= last { 9.0 } else { 0.0 }),
    60,
    3600,
  )
}

// The first line of each finding.
fn entries(log: Log) -> List<Text> { report_on(log).filter(line => line.contains("  ")) }

test "an hour with no rows is listed, and a jump just before it doesn't last through it" {
  expect report_on(hour_apart(50, 59))[0] == "1 fault found, and 1 stretch can't be decided."
  expect entries(hour_apart(50, 59))
    == ["00:00:50  Wire: Jumped, 9.0 m, for 10 s", "00:01:00  No rows, for 1 h 0 min"]
}

test "a jump that's seen on both sides of it is one jump, for as long as it's seen" {
  expect entries(hour_apart(50, 69))
    == ["00:00:50  Wire: Jumped, 9.0 m, for 20 s", "00:01:00  No rows, for 1 h 0 min"]
}

// What's listed for a healthy log with these waits between its rows, in milliseconds.
fn listed_for(waits: [Int]) -> List<Text> {
  var log = centered_log(waits.size + 1, (_, _) => 0.0)
  for at, wait in waits { log.rows[at + 1].time = log.rows[at].time + wait }
  entries(log)
}

test "a gap is over 10 seconds, and over five times the longer wait beside it" {
  expect listed_for([1000, 10_000, 1000]) == []
  expect listed_for([1000, 10_001, 1000]) == ["00:00:02  No rows, for 9 s"]
  expect listed_for([1000, 20_000, 4000]) == [] and listed_for([4000, 20_000, 1000]) == []
  expect listed_for([1000, 20_001, 4000]) == ["00:00:02  No rows, for 19 s"]
  expect listed_for([4000, 20_001, 1000]) == ["00:00:08  No rows, for 16 s"]
  expect listed_for(List.filled(20, 30_000) + List.filled(100, 1000)) == []
}

test "the first or last wait goes by its one neighbour, and a log's only wait is no gap" {
  expect listed_for([60_000, 2000, 30_000])
    == ["00:00:02  No rows, for 58 s", "00:01:04  No rows, for 28 s"]
  expect listed_for([60_000]) == []
}

type Place = Int where -2 <= it <= 2
type Rows = Int where 3 <= it <= 40
type Seconds = Int where 10 <= it <= 9000

// Each sensor is at a multiple of 2 m, or is blank. A gap may come first.
data Spell { rows: Rows, places: (Place?, Place?, Place?), gap: Seconds? }
type Spells = List<Spell> where 1 <= it.size <= 8

test "each gap is listed, and any other finding lasts a second for each of its rows" (
  spells: Spells,
) {
  places = spells.flat_map(it => List.filled(it.rows, [it.places.0, it.places.1, it.places.2]))
  var log = centered_log(places.size, (i, at) => places[at][i].map(place => 2.0 * F64(place)))
  var expected = List<Text>(), row = 0
  for spell in spells {
    if row > 0 and spell.gap is some(seconds) {
      expected.push("{clock(log.rows[row].time)}  No rows, for {period(seconds * 1000)}")
      log = with_gap(log, row, seconds)
    }

    row += spell.rows
  }

  listed = entries(log)
  expect listed.filter(line => line.contains("No rows")) == expected
  expect listed.map(line => Text(line[..8])) == listed.map(line => Text(line[..8])).sorted()
  for i, it in findings(replay(log, tolerance), 3, tolerance) {
    seconds = min(it.rows.last + 1, places.size - 1) - it.rows.first
    expect it.sensors.is_empty() or listed[i].ends_with(", for {period(seconds * 1000)}")
  }
}

test "a gap doesn't make up the time that it takes to be silent, suspected or stuck" {
  silent = centered_log(60, (i, at) => if i == 2 and 28 <= at < 33 { none } else { 0.0 })
  still = centered_log(60, (i, at) => F64(if i == 2 and 20 <= at < 45 { 20 } else { at }) / 15.0)
  expect entries(with_gap(each(silent, still), 30, 600)) == ["00:00:30  No rows, for 10 min"]
  stuck =
    centered_log(45, (i, at) => if i == 2 and at >= 40 { 9.0 } else { F64(min(at, 20)) / 100.0 })
  expect labels(with_gap(stuck, 30, 600)) == [" No rows 29-30", "Wire Jumped 40-44"]
}

test "an error that appears across a gap strayed" {
  expect entries(hour_apart(60, 119))
    == ["00:01:00  No rows, for 1 h 0 min", "01:01:00  Wire: Strayed, 9.0 m, for 59 s"]
}
