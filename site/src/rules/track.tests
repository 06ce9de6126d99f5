import ./findings { duration, findings }
import ./helpers { centered_log, tolerance }
import ./replay { Instant, replay }
import ./report
import ./units { clock, distance, period }
import ./wording

// A minute in which the sonar reads at the given seconds, and the wire may jump 9 m at second 20.
fn minute(has_jump: Bool, sonar_reads: fn(Int) -> Bool) -> List<Instant> {
  log = centered_log(60, (i, at) => match i {
    1 if not sonar_reads(at) => none
    2 if has_jump and at >= 20 => 9.0
    else => 0.0
  })

  replay(log, tolerance)
}

fn outline(instants: [Instant]) -> List<Text> {
  findings(instants, 3, tolerance).map(it => {
    (onset, lasted) = (instants[it.rows.first].time, duration(instants, it.rows))
    size = it.size().map(length => " {distance(length)}") else ""
    "{clock(onset)} {wording.names(helpers.three_sensors, it.sensors)} {wording.label(it)}{size}, {period(lasted)}"
  })
}

const wire_jump = "00:00:20 Wire Jumped 9.0 m, 39 s"

test "a slow sensor's last reading stands to the end of the log" {
  instants = minute(true, at => at % 5 == 0)
  expect outline(instants) == [wire_jump]
  expect report.headline(findings(instants, 3, tolerance), instants) == "1 fault found"
  expect instants[59].standing(2) == :outvoted
}

test "a slow sensor that misses a reading has no vote from when it was due" {
  instants = minute(true, at => at % 5 == 0 and at != 30)
  expect outline(instants) == [wire_jump, "00:00:30 GPS and Wire Undecided 9.0 m, 5 s"]
  expect instants[29].standing(2) == :outvoted and instants[35].standing(2) == :outvoted
}

test "a slow sensor's silence starts when its next reading was due" {
  expect outline(minute(false, at => at % 5 == 0 and at <= 25)) == ["00:00:30 Sonar Silent, 29 s"]
}

test "a reading stands for ten seconds at most, however slow its sensor is" {
  instants = minute(false, at => at % 15 == 0)
  expect instants[10].standing(1) == :agreed
  expect instants[11..=14].all(it => it.standing(1) is none)
  expect outline(instants).is_empty()
}

test "a sensor that reads in every row loses its vote at its first blank" {
  expect outline(minute(true, at => at != 30))
    == [wire_jump, "00:00:30 GPS and Wire Undecided 9.0 m, 1 s"]
}
