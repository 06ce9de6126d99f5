// What the page promises about a whole log, from its rows once they're lined up to the findings in
// its report.
import ./due { has_vote, reading_at }
import ./findings { Finding, blames, impasse_at, findings, leaves_open }
import ./gaps { gap_length, waited }
import ./geometry { Mount, Point }
import ./lineup { Lineup }
import ./listing { Shortest }
import ./log { Log, Sensor, is_in_order }
import ./replay { Instant, has_sources_of, is_judged, replay }
import ./report { headline }
import ./runs { is_untimed }
import ./slack_limit { a_new_reading_has_no_slack, arm, is_new }
import ./slack_note { slack_note }
import ./vote { Fix, Margin, Source, agree, is_reporting, source_count }
import ./vote_claims {
  a_stray_is_outvoted, blame_needs_two_witnesses, healthy_sensors_agree, two_sources_blame_nobody,
  two_sources_leave_it_open,
}

// A listed fault names a row in which its sensor is outvoted, and sensors of two other sources
// disagree with it.
pub proof fn a_fault_has_two_witnesses(lined: Lineup, tolerance: Margin, finding: Finding) {
  spec log = lined.log

  require has_report(lined, tolerance)

  spec instants = replay(log, tolerance)

  require findings(instants, lined, tolerance).has(finding)

  claim if finding.event is :fault(fault) {
    finding.sensors == [fault.sensor]
      and instants[fault.caught].standing(fault.sensor) == :outvoted
      and is_witnessed(instants[fault.caught], log.sensors, fault.sensor, tolerance)
  }

  if finding.event is :fault(fault) {
    blame_is_witnessed(instants[fault.caught], log.sensors, fault.sensor, tolerance)
  }
}

// A log of two sources has no fault and no suspect, however many sensors each source has.
pub proof fn two_sources_single_out_nobody(lined: Lineup, tolerance: Margin, a: Source, b: Source) {
  spec log = lined.log

  require has_report(lined, tolerance)
  require every sensor in log.sensors { sensor.source == a or sensor.source == b }

  spec instants = replay(log, tolerance)
  claim every finding in findings(instants, lined, tolerance) {
    finding.event is :undecided(..) | :silent | :no_rows(_) | :not_lined_up(_)
  }

  prove every instant in instants {
    not instant.has(:outvoted) and instant.source_count() <= 2
  } by {
    two_sources_remain(instant, log.sensors, tolerance, a, b)
  }
}

// In any log, nobody is outvoted in a row in which all but two sources are silent. If sensors of
// those two disagree there, the report lists it as undecided.
pub proof fn two_left_are_undecided(lined: Lineup, tolerance: Margin, row: Int, a: Int, b: Int) {
  spec log = lined.log

  require has_report(lined, tolerance)
  require 0 <= row < log.rows.size, 0 <= a < log.sensors.size, 0 <= b < log.sensors.size
  require log.sensors[a].source != log.sensors[b].source

  spec instants = replay(log, tolerance)

  require only_reporting(instants[row], log.sensors, log.sensors[a].source, log.sensors[b].source)

  claim not instants[row].has(:outvoted)
  claim if disagree(instants[row], a, b, tolerance) {
    any finding in findings(instants, lined, tolerance) { leaves_open(finding, :two_sources, row) }
  }

  two_sources_remain(
    instants[row],
    log.sensors,
    tolerance,
    log.sensors[a].source,
    log.sensors[b].source,
  )
  if disagree(instants[row], a, b, tolerance) {
    two_sources_impasse(instants[row], log.sensors, tolerance, a, b)
  }
}

// Whatever the heading has been doing, nobody is doubted in a row of new readings that are each
// within half the tolerance of where their sensor really is.
pub proof fn a_turn_doubts_nobody(lined: Lineup, tolerance: Margin, row: Int, truth: Point) {
  spec log = lined.log

  require has_report(lined, tolerance), has_new_readings(log, row)
  require every sensor in 0..log.sensors.size {
    not has_vote(log.rows, sensor, row) or is_near(log, row, sensor, truth, tolerance / 2)
  }

  spec instant = replay(log, tolerance)[row]
  claim not instant.has(:outvoted) and not instant.has(:disputed)

  new_readings_are_placed(log, tolerance, row)
  prove every fix in instant.fixes() {
    is_within(fix.position.north - truth.north, fix.position.east - truth.east, tolerance / 2)
  }

  healthy_sensors_agree(instant.fixes(), truth, tolerance)
}

// Nor can a turn hide a fault there, unless a reading may be from missing rows. The report blames a
// sensor if two or more other sources have a vote, and all their sensors are within the tolerance
// of one of them, and beyond it from this one.
pub proof fn a_turn_hides_no_fault(
  lined: Lineup,
  tolerance: Margin,
  row: Int,
  stray: Int,
  a: Int,
  b: Int,
) {
  spec log = lined.log

  require has_report(lined, tolerance), has_new_readings(log, row)
  require every sensor in 0..log.sensors.size {
    not has_vote(log.rows, sensor, row) or not is_untimed(log.rows, sensor, row)
  }

  require every sensor in [stray, a, b] {
    0 <= sensor < log.sensors.size and has_vote(log.rows, sensor, row)
  }

  require log.sensors[a].source != log.sensors[b].source
  require every sensor in [a, b] { log.sensors[sensor].source != log.sensors[stray].source }
  require every i, sensor in log.sensors {
    sensor.source == log.sensors[stray].source
      or not has_vote(log.rows, i, row)
      or (are_near(log, row, i, a, tolerance) and not are_near(log, row, i, stray, tolerance))
  }

  spec instants = replay(log, tolerance)
  claim any finding in findings(instants, lined, tolerance) { blames(finding, stray, row) }

  spec instant = instants[row]
  new_readings_are_placed(log, tolerance, row)
  fixes_are_sightings(instant)
  if instant.sightings[stray] is some(it)
      and instant.sightings[a] is some(first)
      and instant.sightings[b] is some(second) {
    prove every i, sighting in instant.sightings {
      if sighting is some(other) and other.placed.fix.source != it.placed.fix.source {
        agree(other.placed.fix, first.placed.fix, tolerance)
          and not agree(other.placed.fix, it.placed.fix, tolerance)
      }
    } by {
      if sighting is some(other) {
        exact_fixes_agree(log, row, i, a, other.placed.fix, first.placed.fix, tolerance)
      }
    }

    a_stray_is_outvoted(
      instant.fixes(),
      it.placed.fix,
      first.placed.fix,
      second.placed.fix,
      tolerance,
    )
  }

  prove instant.standing(stray) == :outvoted
}

// Each gap is listed with its length, and nothing else is listed as one.
pub proof fn gaps_are_listed(lined: Lineup, tolerance: Margin, row: Int) {
  spec log = lined.log

  require has_report(lined, tolerance), 1 <= row < log.rows.size

  spec found = findings(replay(log, tolerance), lined, tolerance)
  claim gap_length(log.rows, row) == 0
    or any finding in found { finding.event is :no_rows(_) and finding.rows.last == row }
  claim every finding in found {
    if finding.event is :no_rows(length) {
      length != 0
        and length == gap_length(log.rows, finding.rows.last)
        and finding.sensors.is_empty()
    }
  }
}

// Any other finding lasts for the wait after each of its rows, less whatever part of that is a gap.
pub proof fn a_length_counts_no_gap(lined: Lineup, tolerance: Margin, finding: Finding) {
  spec log = lined.log

  require has_report(lined, tolerance), finding.event is not :no_rows(_)
  require 0 <= finding.rows.first, finding.rows.last < log.rows.size

  spec instants = replay(log, tolerance)
  spec end = min(finding.rows.last + 1, log.rows.size - 1)
  claim if finding.length(instants) returns length {
    length == time_seen(log, finding.rows.first, end)
  }

  gaps_add_up(log, instants, finding.rows.first, end)
}

// "No faults found" is never all that's said, if two voting sensors are more than the tolerance
// apart, whatever the shortest listed.
pub proof fn no_clean_report_hides_a_distance(
  lined: Lineup,
  tolerance: Margin,
  shortest: Shortest,
  row: Int,
  a: Fix,
  b: Fix,
) {
  spec log = lined.log

  require has_report(lined, tolerance), 0 <= row < log.rows.size

  spec instants = replay(log, tolerance)

  require instants[row].fixes().has(a), instants[row].fixes().has(b)
  require not is_within(
    a.position.north - b.position.north,
    a.position.east - b.position.east,
    tolerance,
  )

  spec found = findings(instants, lined, tolerance)
  claim if headline(found, instants, shortest) returns said
      and slack_note(instants, tolerance) returns note {
    said != "No faults found" or note is not none
  }

  if every finding in found { finding.event == :silent } {
    prove not instants[row].has(:outvoted)
    prove impasse_at(instants[row]) is none
  }
}

spec fn time_seen(log: Log, first: Int, end: Int) -> Int {
  range_list(first + 1, end + 1).sum(row => waited(log.rows, row) - gap_length(log.rows, row))
}

// Each sensor that has a vote in this row gives a reading that differs from its last.
spec fn has_new_readings(log: Log, row: Int) -> Bool {
  is_in_order(log.rows)
    and 0 <= row < log.rows.size
    and log.rows[row].heading.is_finite()
    and every sensor in 0..log.sensors.size {
      not has_vote(log.rows, sensor, row) or is_new(log.rows, sensor, row)
    }
}

// Where a sensor's reading puts the reference point, north and east.
spec fn reference(log: Log, row: Int, sensor: Int) -> (Int, Int) {
  reading = reading_at(log.rows, sensor, row) else Point {}
  step = arm(log.rows, log.sensors.get(sensor)?.mount else Mount {}, row)
  (reading.north - step.north, reading.east - step.east)
}

spec fn is_near(log: Log, row: Int, sensor: Int, point: Point, limit: Int) -> Bool {
  (north, east) = reference(log, row, sensor)
  is_within(north - point.north, east - point.east, limit)
}

spec fn are_near(log: Log, row: Int, a: Int, b: Int, limit: Int) -> Bool {
  (first, second) = (reference(log, row, a), reference(log, row, b))
  is_within(first.0 - second.0, first.1 - second.1, limit)
}

spec fn is_within(north: Int, east: Int, limit: Int) -> Bool {
  north * north + east * east <= limit * limit
}

spec fn is_at_reference(fix: Fix, log: Log, row: Int, sensor: Int) -> Bool {
  (fix.position.north, fix.position.east) == reference(log, row, sensor)
}

spec fn is_exactly(fix: Fix, log: Log, row: Int, sensor: Int) -> Bool {
  fix.slack == 0 and is_at_reference(fix, log, row, sensor)
}

// This leaves out a log that makes the code panic, as one whose rows lack a column would.
spec fn has_report(lined: Lineup, tolerance: Margin) -> Bool {
  replay(lined.log, tolerance) returns _
    and findings(replay(lined.log, tolerance), lined, tolerance) returns _
}

spec fn disagree(instant: Instant, a: Int, b: Int, tolerance: Margin) -> Bool {
  instant.sightings.get(a) is some(some(first))
    and instant.sightings.get(b) is some(some(second))
    and not agree(first.placed.fix, second.placed.fix, tolerance)
}

spec fn is_witnessed(instant: Instant, sensors: [Sensor], suspect: Int, tolerance: Margin) -> Bool {
  any a, first in sensors {
    any b, second in sensors {
      first.source != second.source
        and first.source != sensors[suspect].source
        and second.source != sensors[suspect].source
        and disagree(instant, a, suspect, tolerance)
        and disagree(instant, b, suspect, tolerance)
    }
  }
}

spec fn only_reporting(instant: Instant, sensors: [Sensor], a: Source, b: Source) -> Bool {
  every i, sensor in sensors {
    instant.sightings.get(i) is not some(some(_)) or sensor.source == a or sensor.source == b
  }
}

proof fn fixes_are_sightings(instant: Instant) {
  claim every sighting in instant.sightings {
    if sighting is some(it) { instant.fixes().has(it.placed.fix) }
  }

  claim every fix in instant.fixes() {
    any sighting in instant.sightings { sighting?.placed.fix == fix }
  }
}

proof fn blame_is_witnessed(instant: Instant, sensors: [Sensor], sensor: Int, tolerance: Margin) {
  require has_sources_of(instant, sensors), is_judged(instant, tolerance)
  require 0 <= sensor < sensors.size, instant.standing(sensor) == :outvoted
  claim is_witnessed(instant, sensors, sensor, tolerance)

  fixes_are_sightings(instant)
  if instant.sightings[sensor] is some(it) {
    blame_needs_two_witnesses(instant.fixes(), it.placed.fix, tolerance)
  }
}

proof fn two_sources_remain(
  instant: Instant,
  sensors: [Sensor],
  tolerance: Margin,
  a: Source,
  b: Source,
) {
  require has_sources_of(instant, sensors), is_judged(instant, tolerance)
  require only_reporting(instant, sensors, a, b)
  claim not instant.has(:outvoted) and instant.source_count() <= 2

  two_sources_blame_nobody(instant.fixes(), a, b, tolerance)
  two_sources_count(instant.fixes(), a, b)
}

proof fn two_sources_impasse(
  instant: Instant,
  sensors: [Sensor],
  tolerance: Margin,
  a: Int,
  b: Int,
) {
  require has_sources_of(instant, sensors), is_judged(instant, tolerance)
  require 0 <= a < sensors.size, 0 <= b < sensors.size, sensors[a].source != sensors[b].source
  require only_reporting(instant, sensors, sensors[a].source, sensors[b].source)
  require disagree(instant, a, b, tolerance)
  claim impasse_at(instant) == :two_sources

  two_sources_remain(instant, sensors, tolerance, sensors[a].source, sensors[b].source)
  two_sources_count(instant.fixes(), sensors[a].source, sensors[b].source)
  if instant.sightings[a] is some(first) and instant.sightings[b] is some(second) {
    two_sources_leave_it_open(instant.fixes(), first.placed.fix, second.placed.fix, tolerance)
  }
}

proof fn two_sources_count(fixes: [Fix], a: Source, b: Source) {
  require every fix in fixes { fix.source == a or fix.source == b }
  claim source_count(fixes) <= 2
  claim if a != b and is_reporting(fixes, a) and is_reporting(fixes, b) { source_count(fixes) == 2 }
}

proof fn new_readings_are_placed(log: Log, tolerance: Margin, row: Int) {
  require replay(log, tolerance) returns _, has_new_readings(log, row)

  spec instant = replay(log, tolerance)[row]
  claim every sensor, sighting in instant.sightings {
    (sighting is not none) == has_vote(log.rows, sensor, row)
      and if sighting is some(it) {
        is_at_reference(it.placed.fix, log, row, sensor)
          and (is_untimed(log.rows, sensor, row) or it.placed.fix.slack == 0)
      }
  }

  prove every sensor, sighting in instant.sightings {
    (sighting is not none) == has_vote(log.rows, sensor, row)
      and if sighting is some(it) {
        is_at_reference(it.placed.fix, log, row, sensor)
          and (is_untimed(log.rows, sensor, row) or it.placed.fix.slack == 0)
      }
  } by {
    if sighting is some(it) { a_new_reading_has_no_slack(it.placed.fix, log, sensor, row) }
  }
}

proof fn exact_fixes_agree(
  log: Log,
  row: Int,
  a: Int,
  b: Int,
  first: Fix,
  second: Fix,
  tolerance: Margin,
) {
  require is_exactly(first, log, row, a), is_exactly(second, log, row, b)
  claim agree(first, second, tolerance) == are_near(log, row, a, b, tolerance)
}

proof fn gaps_add_up(log: Log, instants: [Instant], first: Int, end: Int) {
  require 0 <= first <= end < instants.size, instants.size == log.rows.size
  require every at, instant in instants { instant.time == log.rows[at].time }
  require every at in 1..instants.size {
    instants[at].unseen - instants[at - 1].unseen == gap_length(log.rows, at)
  }

  claim time_seen(log, first, end)
    == instants[end].time - instants[first].time - (instants[end].unseen - instants[first].unseen)

  if end > first { gaps_add_up(log, instants, first, end - 1) }
}
