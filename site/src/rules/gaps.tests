import ./helpers { findings_in, labels, north_only, report_on, report_rows, with_gap }
import ./log { Log }
import ./units { clock, period }

// Two minutes of rows, an hour apart. The wire is 9 m out from the row `first` to the row `last`.
fn hour_apart(first: Int, last: Int) -> Log {
  with_gap(
    north_only(120, (i, at) => if i == 2 and first <= at <= last { 9.0 } else { 0.0 }),
    60,
    3600,
  )
}

test "an hour with no rows is listed, and a jump just before it doesn't last through it" {
  expect report_on(hour_apart(50, 59))[0] == "1 fault found, and 1 stretch can't be decided."
  expect report_rows(hour_apart(50, 59))
    == ["00:00:50  Wire: Jumped, 9.0 m, for 10 s", "00:01:00  No rows, for 1 h 0 min"]
}

test "a jump that's seen on both sides of it is one jump, for as long as it's seen" {
  expect report_rows(hour_apart(50, 69))
    == ["00:00:50  Wire: Jumped, 9.0 m, for 20 s", "00:01:00  No rows, for 1 h 0 min"]
}

// What's listed for a healthy log with these waits between its rows, in milliseconds.
fn listed_for(waits: [Int]) -> List<Text> {
  var log = north_only(waits.size + 1, (_, _) => 0.0)
  for at, wait in waits { log.rows[at + 1].time = log.rows[at].time + wait }
  report_rows(log)
}

test "a gap is over 10 seconds, and over five times the longer wait beside it" {
  expect listed_for([1000, 10_000, 1000]) == []
  expect listed_for([1000, 10_001, 1000]) == ["00:00:02  No rows, for 9 s"]
  expect listed_for([1000, 20_000, 4000]) == [] and listed_for([4000, 20_000, 1000]) == []
  expect listed_for([1000, 20_001, 4000]) == ["00:00:02  No rows, for 19 s"]
  expect listed_for([4000, 20_001, 1000]) == ["00:00:08  No rows, for 16 s"]
  expect listed_for(List.filled(20, 30_000) + List.filled(100, 1000)) == []
}

test "the first or last wait goes by its one neighbour, and a log's only wait is no gap" {
  expect listed_for([60_000, 2000, 30_000])
    == ["00:00:02  No rows, for 58 s", "00:01:04  No rows, for 28 s"]
  expect listed_for([60_000]) == []
}

type Place = Int where -2 <= it <= 2
type Rows = Int where 3 <= it <= 40
type Seconds = Int where 10 <= it <= 9000

// Each sensor is at a multiple of 2 m, or is blank. A gap may come first.
data Spell { rows: Rows, places: (Place?, Place?, Place?), gap: Seconds? }
type Spells = List<Spell> where 1 <= it.size <= 8

test "each gap is listed, and any other finding lasts a second for each of its rows" (
  spells: Spells,
) {
  places = spells.flat_map(it => List.filled(it.rows, [it.places.0, it.places.1, it.places.2]))
  var log = north_only(places.size, (i, at) => places[at][i].map(place => 2.0 * F64(place)))
  var expected = List<Text>(), row = 0
  for spell in spells {
    if row > 0 and spell.gap is some(seconds) {
      expected.push("{clock(log.rows[row].time)}  No rows, for {period(seconds * 1000)}")
      log = with_gap(log, row, seconds)
    }

    row += spell.rows
  }

  listed = report_rows(log)
  expect listed.filter(line => line.contains("No rows")) == expected
  expect listed.map(line => Text(line[..8])) == listed.map(line => Text(line[..8])).sorted()
  for i, it in findings_in(log) {
    seconds = min(it.rows.last + 1, places.size - 1) - it.rows.first
    expect it.sensors.is_empty() or listed[i].ends_with(", for {period(seconds * 1000)}")
  }
}

test "a gap doesn't make up the time that it takes to be silent, suspected or stuck" {
  silent = north_only(60, (i, at) => if i == 2 and 28 <= at < 33 { none } else { 0.0 })
  still = north_only(60, (i, at) => F64(if i == 2 and 20 <= at < 45 { 20 } else { at }) / 15.0)
  expect report_rows(with_gap(each(silent, still), 30, 600)) == ["00:00:30  No rows, for 10 min"]
  stuck =
    north_only(45, (i, at) => if i == 2 and at >= 40 { 9.0 } else { F64(min(at, 20)) / 100.0 })
  expect labels(with_gap(stuck, 30, 600)) == [" No rows 29-30", "Wire Jumped 40-44"]
}

test "an error that appears across a gap strayed" {
  expect report_rows(hour_apart(60, 119))
    == ["00:01:00  No rows, for 1 h 0 min", "01:01:00  Wire: Strayed, 9.0 m, for 59 s"]
}

type Unseen = jumps | drifts | is_left_behind | jumps_again
type Metres = Int where 4 <= it <= 30
type Pace = Int where 1 <= it <= 5

test "so did any other, whatever really happened while there were no rows" (
  unseen: Unseen,
  size: Metres,
  seconds: Seconds,
  pace: Pace,
) {
  log = north_only(120, (i, row) => {
    at = if i == 2 { row - row % pace } else { row }
    shift = if at < 60 { 0.0 } else { F64(size) }
    noise = F64(at % 7) / 1000.0
    match unseen {
      :is_left_behind => if i == 2 { 0.0 } else { shift + noise }
      _ if i < 2 => 0.0
      :jumps => shift + noise
      :drifts => shift * F64(at - 60 + seconds) / F64(seconds) + noise
      :jumps_again => shift + noise + if at < 30 { 0.0 } else { 6.0 }
    }
  })

  earlier: List<Text> = if unseen == :jumps_again {
    ["Wire Jumped {(29 / pace + 1) * pace}-59"]
  } else {
    []
  }

  expect labels(with_gap(log, 60, seconds)) == earlier + [" No rows 59-60", "Wire Strayed 60-119"]
}

test "it strayed from the gap's end, even if it's only outvoted later" {
  log = north_only(200, (i, at) => if i == 2 and at >= 60 {
    2.0 + F64(at - 60) / 100.0
  } else {
    0.0
  })

  expect labels(with_gap(log, 60, each(200, 3600))) == [" No rows 59-60", "Wire Strayed 60-199"]
}

type Seen = jumped | drifted | froze
type Later = Int where 65 <= it <= 150

// The fault begins at the row 40, and has gone over a metre by the gap. The ship or the drift may
// go on meanwhile, or wait.
test "a fault that's seen to begin keeps its kind and onset, wherever a later gap falls" (
  seen: Seen,
  after: Later,
  goes_on: Bool,
) {
  seconds = if goes_on { 20 } else { 3600 }
  log = north_only(160, (i, row) => {
    at = if goes_on and row >= after { row + seconds } else { row }
    gone = F64(max(at - 40, 0)) / 20.0
    match seen {
      :jumped => if i == 2 and at >= 40 { 9.0 } else { 0.0 }
      :drifted => if i == 2 { gone } else { 0.0 }
      :froze => F64(min(at, 40)) / 1000.0 + if i == 2 { 0.0 } else { gone }
    }
  })

  expect labels(with_gap(log, after, seconds)).map(it => it.lower_ascii())
    == ["wire {seen.name} 40-159", " no rows {after - 1}-{after}"]
}

test "a drift right across the grid in a few milliseconds can follow a long gap" {
  var log = north_only(8, (i, at) => if i == 2 { F64(max(at - 3, 0)) * 2e7 } else { 0.0 })
  for edit row in log.rows { row.time /= 1000 }
  expect labels(with_gap(log, 3, 3600)) == [" No rows 2-3", "Wire Drifted 3-7"]
}
