import ./helpers {
  findings_in, four_jumps, north_only, report_on, tolerance, with_gap, with_origin,
}
import ./lineup { line_up }
import ./log { Log }
import ./replay { replay }
import ./units { clock, period }
import ./wording

fn rows(log: Log, shortest: Shortest) -> List<Text> {
  instants = replay(line_up(log, tolerance).log, tolerance)
  listed(findings_in(log), instants, shortest)
    .map(it => "{clock(it.onset(instants))} {wording.label(it)} {period(it.length(instants))}")
}

const jumps: List<Text> = [
  "00:00:20 Jumped 1 s",
  "00:01:00 Jumped 4 s",
  "00:01:50 Jumped 5 s",
  "00:02:40 Jumped 40 s",
]

test "a fault that lasted less has no row, and one that lasted exactly that long keeps it" {
  (shortest, first) = each((0, 0), (1, 0), (2, 1), (5, 2), (6, 3), (40, 3), (41, 4), (600, 4))
  expect rows(four_jumps(), shortest) == jumps[first..]
}

test "so does an undecided stretch" {
  log = four_jumps(wire_blanks: [(170, 170), (185, 190)])
  expect rows(log, 0) == jumps + ["00:02:50 Undecided 1 s", "00:03:05 Undecided 6 s"]
  expect rows(log, 6) == [jumps[3], "00:03:05 Undecided 6 s"]
  expect rows(log, 7) == [jumps[3]]
}

test "a silence and a gap keep their rows, however short" {
  var log = four_jumps(wire_blanks: [(220, 231)])
  log.rows.remove_range(260, 275)
  others: List<Text> = ["00:03:40 Silent 12 s", "00:04:20 No rows 15 s"]
  expect rows(log, 30) == [jumps[3]] + others
  expect rows(log, 600) == others
}

test "so do stuck sensors, when the fault that they voted for has none" {
  log = north_only(120, (i, at) => F64(if i == 0 { at } else { min(at, 20) }) / 10.0)
  expect rows(log, 0).size == 3
  expect rows(log, 600) == List.filled(2, Text("00:00:20 May have frozen 1 min 39 s"))
}

test "and so do a still sensor, and one that isn't lined up" {
  still = north_only(70, (i, at) => F64(if i == 2 { min(at, 20) } else { at }) / 25.0)
  expect rows(still, 600) == ["00:00:20 May have frozen 49 s"]
  wild = north_only(70, (i, at) => if i == 2 { F64(at) } else { 0.0 })
  expect rows(with_origin(wild, 2, 0, 0), 600) == ["00:00:00 Not lined up 1 min 9 s"]
}

test "a gap inside a fault doesn't make it long enough" {
  log = with_gap(four_jumps(), 180, 100)
  expect rows(log, 40) == [jumps[3], "00:03:00 No rows 1 min 40 s"]
  expect rows(log, 41) == ["00:03:00 No rows 1 min 40 s"]
}

test "a drift's length runs from its onset, and not from when it was outvoted" {
  log = north_only(301, (i, at) => if i == 2 and at >= 100 { F64(at - 100) * 0.05 } else { 0.0 })
  expect rows(log, 200) == ["00:01:40 Drifted 3 min 20 s"] and rows(log, 201).is_empty()
}

test "it goes by the length that the report shows" {
  (tenths, shown, most) = each((9, "0.9 s", 0), (14, "1 s", 1), (44, "4 s", 4), (45, "5 s", 5))
  var log = north_only(200, (i, at) => if i == 1 and 50 <= at < 50 + tenths { 9.0 } else { 0.0 })
  for edit row in log.rows { row.time /= 10 }
  expect rows(log, most) == ["00:00:05 Jumped {shown}"] and rows(log, most + 1).is_empty()
}

test "a fault in the last row alone has no length, and has a row only at 0" {
  log = north_only(20, (i, at) => if i == 1 and at == 19 { 9.0 } else { 0.0 })
  expect rows(log, 0).size == 1 and rows(log, 1).is_empty()
}

test "the written report counts what has rows, and says what it leaves out" {
  log = four_jumps(wire_blanks: [(170, 170), (185, 190)])
  whole = report_on(log)
  expect whole[0] == "4 faults found, and 2 stretches can't be decided." and whole.size == 13
  expect report_on(log, 1) == whole
  top: List<Text> = [
    "1 fault found, and 1 stretch can't be decided.",
    "Shortest listed is 6 s, which leaves out 3 faults and 1 undecided stretch. Sonar: 3 faults, the largest 20.0 m.",
  ]
  expect report_on(log, 6) == top + whole[7..9] + whole[11..]
}

test "a report that has lost every row doesn't say that no faults were found" {
  expect report_on(four_jumps(), 41) == [
    "No faults listed.",
    "Shortest listed is 41 s, which leaves out 4 faults. Sonar: 4 faults, the largest 20.0 m.",
  ]
  disputed = north_only(60, (i, at) => if at is 10 | 40 { F64(i) * 9.0 } else { 0.0 })
  expect report_on(disputed, 2)
    == ["No faults listed.", "Shortest listed is 2 s, which leaves out 2 undecided stretches."]
}

test "nor does one that's left with a silence or a gap" {
  expect report_on(four_jumps(wire_blanks: [(220, 231)]), 41)[0] == "No faults listed."
  expect report_on(with_gap(four_jumps(), 260, 15), 41)[..2] == [
    "No faults listed, and 1 stretch can't be decided.",
    "Shortest listed is 41 s, which leaves out 4 faults. Sonar: 4 faults, the largest 20.0 m.",
  ]
}

test "the note counts and sizes just the faults that have no row, sensor by sensor" {
  log = north_only(300, (i, at) => match (i, at) {
    (0, 20..=21) => 6.0
    (2, 60) => 8.0
    (2, 100..=102) => -12.0
    (1 | 2, _) if i * 100 + 40 <= at < i * 100 + 60 => 50.0
    else => 0.0
  })

  expect report_on(log, 5)[0].starts_with("2 faults found")
  expect report_on(log, 5)[1]
    == "Shortest listed is 5 s, which leaves out 3 faults. GPS: 1 fault, of 6.0 m. Wire: 2 faults, the largest 12.0 m."
}

test "a log with nothing to leave out has the same report at any setting" {
  expect report_on(north_only(20, (_, _) => 0.0), 600) == ["No faults found."]
  expect report_on(north_only(5, (i, _) => if i == 0 { 0.0 } else { none }), 600)
    == ["There's no second source to compare with."]
}

type Place = Int where -3 <= it <= 3
type Rows = Int where 1 <= it <= 30
type Seconds = Int where 0 <= it <= 60

// Each sensor is at a multiple of 2 m, or is blank.
data Spell { rows: Rows, places: (Place?, Place?, Place?) }

test "whatever the setting, the report names each sensor that's outvoted, and never clears it" (
  spells: List<Spell>,
  shortest: Seconds,
) {
  places = spells.flat_map(it => List.filled(it.rows, [it.places.0, it.places.1, it.places.2]))
  if places.size < 2 { return }
  log = north_only(places.size, (i, at) => places[at][i].map(place => 2.0 * F64(place)))
  instants = replay(log, tolerance)
  lines = report_on(log, shortest)
  for i, sensor in log.sensors {
    if instants.all(it => it.standing(i) != :outvoted) { continue }
    expect not lines[0].starts_with("No sensor is blamed")
    expect lines.any(line => {
      if line.starts_with("Shortest listed") { return line.contains("{sensor.name}: ") }
      ["Froze", "Jumped", "Drifted", "Strayed"].any(
        kind => line.contains("  {sensor.name}: {kind}")
      )
    })
  }
}
