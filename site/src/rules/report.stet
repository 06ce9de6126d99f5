// The findings, put into words for the report.
import ./calendar { Calendar, calendar_of }
import ./earth { Coordinates, in_degrees }
import ./faults/fault { Fault }
import ./findings { Finding }
import ./geometry { Point, metres }
import ./lineup { Lineup, Refusal, anchors_of }
import ./listing { Shortest, is_brief }
import ./log { LeftOut, Sensor, source_letter }
import ./replay { Instant }
import ./slack_note { SlackNote, slack_note }
import ./units { clock, direction, distance, period }
import ./vote { Margin }
import ./wording

// It counts the findings that have rows.
pub fn headline(found: [Finding], instants: [Instant], shortest: Shortest) -> Text {
  claim if result == "No faults found" {
    every finding in found { finding.event == :silent }
  }

  claim if result.starts_with("No sensor is blamed") {
    every finding in found { finding.event is not :fault(_) }
  }

  listed = listing.listed(found, instants, shortest)
  faults = listed.count(it => it.event is :fault(_))
  open = listed.count(
    it => it.event is :undecided(..)
      | :maybe_frozen
      | :voted_stuck(_)
      | :no_rows(_)
      | :not_lined_up(_)
  )
  blame = if faults > 0 {
    "{faults.with_noun("fault", "faults")} found"
  } else if found.any(it => it.event is :fault(_)) {
    "No faults listed"
  } else {
    "No sensor is blamed"
  }

  if open > 0 {
    return "{blame}, and {open.with_noun("stretch", "stretches")} can't be decided"
  }

  if faults > 0 { return blame }
  if found.any(it => is_brief(it, instants, shortest)) { return "No faults listed" }
  if instants.all(it => it.verdict() == :unchecked) {
    return "There's no second source to compare with"
  }

  "No faults found"
}

// Says what the headline doesn't count, so that a report with rows taken out isn't read as whole.
pub fn brief_note(
  found: [Finding],
  sensors: [Sensor],
  instants: [Instant],
  shortest: Shortest,
) -> Text? {
  claim if listing.listed(found, instants, shortest) returns rows {
    (result is none) == (rows.size == found.size)
  }

  // Each fault has a row, or else its sensor is named here.
  claim if listing.listed(found, instants, shortest) returns rows {
    every finding in found {
      if finding.event is :fault(fault) and sensors.get(fault.sensor) is some(sensor) {
        rows.has(finding) or (result is some(note) and note.contains(sensor.name))
      }
    }
  }

  brief = found.filter(it => is_brief(it, instants, shortest))
  if brief.is_empty() { return none }
  faults = brief.count(it => it.event is :fault(_))
  open = brief.size - faults
  var counts = List<Text>()
  if faults > 0 { counts.push(faults.with_noun("fault", "faults")) }
  if open > 0 {
    counts.push(open.with_noun("undecided stretch", "undecided stretches"))
  }

  var note = "Shortest listed is {shortest} s, which leaves out {counts.join(" and ")}."
  for i, sensor in sensors {
    invariant every it in brief {
      if it.event is :fault(fault) and 0 <= fault.sensor < i {
        note.contains(sensors[fault.sensor].name)
      }
    }

    own = brief.filter(it => it.event is :fault(fault) and fault.sensor == i)
    if not own.is_empty() { note.add(" {sensor.name}: {count_and_size(own)}.") }
  }

  note
}

fn count_and_size(faults: [Finding]) -> Text {
  largest = distance(faults.filter_map(it => it.size()).max() else panic("a fault has a size"))
  if faults.size == 1 {
    "1 fault, of {largest}"
  } else {
    "{faults.size} faults, the largest {largest}"
  }
}

pub fn note_text(note: SlackNote, instants: [Instant], calendar: Calendar) -> Text {
  "For {period(note.length)} in all, the sensors agree only by the slack that old readings get. They were up to {distance(note.widest)} apart, first at {calendar.when(instants[note.row].time)}. A fault could be hidden there."
}

// What was done to the log before the vote.
pub fn warnings(lined: Lineup) -> List<Text> {
  claim every sensor, lining in lined.linings {
    if lining is :shifted(step) {
      result.has(minute_text(lined)) and result.has(shift_text(lined.log.sensors[sensor], step))
    }
  }

  claim if lined.log.left_out is some(rows) { result.has(left_out_text(rows)) }

  var said = List<Text>()
  if lined.needs_minute() { said.push(minute_text(lined)) }
  for sensor, lining in lined.linings {
    if lining is :shifted(step) { said.push(shift_text(lined.log.sensors[sensor], step)) }
  }

  if lined.center is some(center) and lined.linings.any(it => it is :shifted(_)) {
    said.push(center_text(center))
  }

  if lined.log.left_out is some(rows) { said.push(left_out_text(rows)) }
  said
}

fn minute_text(lined: Lineup) -> Text {
  sensors = lined.log.sensors
  minute = "the minute from {calendar_of(lined.log).when(lined.log.minute_start())}"
  shifted = List.filled_by(sensors.size, i => i).filter(i => lined.linings[i] is :shifted(_))
  if shifted.is_empty() { return "No sensor could be lined up in {minute}." }
  verb = if shifted.size == 1 { "was" } else { "were" }
  "{wording.names(sensors, shifted)} {verb} lined up in {minute}, against {anchor_names(sensors)}. An error already present then can't be seen."
}

fn shift_text(sensor: Sensor, step: Point) -> Text {
  "{sensor.name} is shifted {metres(step.north)} m north and {metres(step.east)} m east."
}

fn center_text(center: Coordinates) -> Text {
  (latitude, longitude) = (in_degrees(center.latitude), in_degrees(center.longitude))
  "The anchors' metres are from latitude {latitude.round_to(8)} and longitude {longitude.round_to(8)}."
}

fn left_out_text(rows: LeftOut) -> Text {
  if rows.count == 1 { return "1 row was left out, at line {rows.first_line}." }
  "{rows.count} rows were left out, the first at line {rows.first_line}."
}

fn anchor_names(sensors: [Sensor]) -> Text { wording.names(sensors, anchors_of(sensors)) }

pub fn account(finding: Finding, sensors: [Sensor], instants: [Instant]) -> Text {
  match finding.event {
    :fault(fault) => {
      var said = fault_account(fault)
      if fault.wildest > fault.worst.length() {
        said.add(" With wild fixes, it was up to {distance(fault.wildest)} out.")
      }

      said.add(" Outvoted from {clock(instants[fault.caught].time)}.")
      if not finding.stuck_voters.is_empty() {
        names = wording.names(sensors, finding.stuck_voters)
        said.add(" The sensors that outvoted it were stuck: {names} may have frozen.")
      }

      if finding.witnessed_rows(instants) == finding.rows { return said }
      "{said} For part of this time only two sources remained, and the vote blamed neither."
    }
    :undecided(impasse, spread) => wording.reason(impasse, spread)
    :maybe_frozen =>
      "Its reading never changed while the others moved, but the vote never went against it."
    :voted_stuck(_) => "Its reading had stopped changing when it helped to outvote another sensor, and so had those of all that voted with it."
    :silent => "It gave no readings, so it had no part in the vote."
    :no_rows(_) => "The log has no rows here, so no sensor was seen to be right or wrong."
    :not_lined_up(why) => "{refusal_account(why, anchor_names(sensors))} So it has no vote anywhere. Choose another minute: pick its start, and then Line up here."
  }
}

fn refusal_account(why: Refusal, anchors: Str) -> Text {
  match why {
    :never_beside => "It never votes beside {anchors} in the trusted minute."
    :anchors_differ => "The anchors, {anchors}, disagree in the trusted minute."
    :disagrees(agreeing, beside) => "Once shifted, it agrees with {anchors} in only {agreeing} of {beside} rows of the trusted minute, and it takes nine in ten."
  }
}

fn fault_account(fault: Fault) -> Text {
  worst = distance(fault.worst.length())
  match fault.pattern {
    :froze => "Its reading stopped changing, and the ship's movement left it up to {worst} out."
    :jumped(step) =>
      "It stepped {distance(step.length())} {direction(step)}, and was up to {worst} out."
    :drifted(rate) => "It slid {direction(rate)}, at first by {metres(rate.length()).to_fixed(2)} m a minute, and was up to {worst} out."
    :strayed => "It was up to {worst} out, to the {direction(fault.worst)}. The log doesn't show how that began, so the onset may be earlier."
  }
}

// The whole report, with the settings that it depends on, as plain text.
pub fn write_report(
  title: Str,
  lined: Lineup,
  instants: [Instant],
  found: [Finding],
  tolerance: Margin,
  shortest: Shortest,
) -> Text {
  sensors = lined.log.sensors
  calendar = calendar_of(lined.log)
  var lines: List<Text> = [
    "Position reference report: {title}",
    "{calendar.extent()}, with a tolerance of {metres(tolerance)} m",
    "",
  ]
  lines += sensors.map(sensor_line)
  lines += ["", "{headline(found, instants, shortest)}."]
  if slack_note(instants, tolerance) is some(note) {
    lines.push(note_text(note, instants, calendar))
  }

  if brief_note(found, sensors, instants, shortest) is some(note) { lines.push(note) }
  lines += warnings(lined)
  for finding in listing.listed(found, instants, shortest) {
    who = if finding.sensors.is_empty() {
      ""
    } else {
      "{wording.names(sensors, finding.sensors)}: "
    }

    size = finding.size().map(it => ", {distance(it)}") else ""
    lines += [
      "",
      "{calendar.when(finding.onset(instants))}  {who}{wording.label(finding)}{size}, for {period(finding.length(instants))}",
      account(finding, sensors, instants),
    ]
  }

  "{lines.join("\n")}\n"
}

fn sensor_line(sensor: Sensor) -> Text {
  mount =
    "{metres(sensor.mount.forward)} m forward, {metres(sensor.mount.starboard)} m to starboard"
  "{sensor.name}: {sensor.kind.name}, source {source_letter(sensor.source)}, {mount}"
}
