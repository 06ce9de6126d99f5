// What the page promises about a whole log, from its rows to the findings in its report.
import ./findings { Finding, doubt_at, findings, leaves_open }
import ./log { Log, Sensor }
import ./replay { Instant, has_sources_of, is_judged, replay }
import ./vote { Fix, Margin, Source, agree, every_source, is_reporting, source_count }
import ./vote_claims {
  blame_needs_two_witnesses, two_sources_blame_nobody, two_sources_leave_it_open,
}

// A listed fault names a row in which its sensor is outvoted, and sensors of two other sources
// disagree with it.
pub proof fn a_fault_has_two_witnesses(log: Log, tolerance: Margin, finding: Finding) {
  require has_report(log, tolerance)

  spec instants = replay(log, tolerance)

  require findings(instants, log.sensors.size, tolerance).has(finding)

  claim if finding.event is :fault(fault) {
    finding.sensors == [fault.sensor]
      and instants[fault.caught].standing(fault.sensor) == :outvoted
      and is_witnessed(instants[fault.caught], log.sensors, fault.sensor, tolerance)
  }

  if finding.event is :fault(fault) {
    blame_is_witnessed(instants[fault.caught], log.sensors, fault.sensor, tolerance)
  }
}

// A log of two sources has no fault and no suspect, however many sensors each source has.
pub proof fn two_sources_single_out_nobody(log: Log, tolerance: Margin, a: Source, b: Source) {
  require has_report(log, tolerance)
  require every sensor in log.sensors { sensor.source == a or sensor.source == b }

  spec instants = replay(log, tolerance)
  claim every finding in findings(instants, log.sensors.size, tolerance) {
    finding.event is :undecided(..) | :silent
  }

  prove every instant in instants {
    not instant.has(:outvoted) and instant.source_count() <= 2
  } by {
    two_sources_remain(instant, log.sensors, tolerance, a, b)
  }
}

// In any log, nobody is outvoted in a row in which all but two sources are silent. If sensors of
// those two disagree there, the report lists it as undecided.
pub proof fn two_left_are_undecided(log: Log, tolerance: Margin, row: Int, a: Int, b: Int) {
  require has_report(log, tolerance)
  require 0 <= row < log.rows.size, 0 <= a < log.sensors.size, 0 <= b < log.sensors.size
  require log.sensors[a].source != log.sensors[b].source

  spec instants = replay(log, tolerance)

  require only_reporting(instants[row], log.sensors, log.sensors[a].source, log.sensors[b].source)

  claim not instants[row].has(:outvoted)
  claim if disagree(instants[row], a, b, tolerance) {
    any finding in findings(instants, log.sensors.size, tolerance) {
      leaves_open(finding, :two_sources, row)
    }
  }

  two_sources_remain(
    instants[row],
    log.sensors,
    tolerance,
    log.sensors[a].source,
    log.sensors[b].source,
  )
  if disagree(instants[row], a, b, tolerance) {
    two_sources_doubt(instants[row], log.sensors, tolerance, a, b)
  }
}

// This leaves out a log that makes the code panic, as one whose rows lack a column would.
spec fn has_report(log: Log, tolerance: Margin) -> Bool {
  replay(log, tolerance) returns _
    and findings(replay(log, tolerance), log.sensors.size, tolerance) returns _
}

spec fn disagree(instant: Instant, a: Int, b: Int, tolerance: Margin) -> Bool {
  instant.sightings.get(a) is some(some(first))
    and instant.sightings.get(b) is some(some(second))
    and not agree(first.fix, second.fix, tolerance)
}

spec fn is_witnessed(instant: Instant, sensors: [Sensor], suspect: Int, tolerance: Margin) -> Bool {
  any a, first in sensors {
    any b, second in sensors {
      first.source != second.source
        and first.source != sensors[suspect].source
        and second.source != sensors[suspect].source
        and disagree(instant, a, suspect, tolerance)
        and disagree(instant, b, suspect, tolerance)
    }
  }
}

spec fn only_reporting(instant: Instant, sensors: [Sensor], a: Source, b: Source) -> Bool {
  every i, sensor in sensors {
    instant.sightings.get(i) is not some(some(_)) or sensor.source == a or sensor.source == b
  }
}

proof fn fixes_are_sightings(instant: Instant) {
  claim every sighting in instant.sightings {
    if sighting is some(it) { instant.fixes().has(it.fix) }
  }

  claim every fix in instant.fixes() {
    any sighting in instant.sightings { sighting?.fix == fix }
  }
}

proof fn blame_is_witnessed(instant: Instant, sensors: [Sensor], sensor: Int, tolerance: Margin) {
  require has_sources_of(instant, sensors), is_judged(instant, tolerance)
  require 0 <= sensor < sensors.size, instant.standing(sensor) == :outvoted
  claim is_witnessed(instant, sensors, sensor, tolerance)

  fixes_are_sightings(instant)
  if instant.sightings[sensor] is some(it) {
    blame_needs_two_witnesses(instant.fixes(), it.fix, tolerance)
  }
}

proof fn two_sources_remain(
  instant: Instant,
  sensors: [Sensor],
  tolerance: Margin,
  a: Source,
  b: Source,
) {
  require has_sources_of(instant, sensors), is_judged(instant, tolerance)
  require only_reporting(instant, sensors, a, b)
  claim not instant.has(:outvoted) and instant.source_count() <= 2

  fixes_are_sightings(instant)
  two_sources_blame_nobody(instant.fixes(), a, b, tolerance)
  two_sources_count(instant.fixes(), a, b)
}

proof fn two_sources_doubt(instant: Instant, sensors: [Sensor], tolerance: Margin, a: Int, b: Int) {
  require has_sources_of(instant, sensors), is_judged(instant, tolerance)
  require 0 <= a < sensors.size, 0 <= b < sensors.size, sensors[a].source != sensors[b].source
  require only_reporting(instant, sensors, sensors[a].source, sensors[b].source)
  require disagree(instant, a, b, tolerance)
  claim doubt_at(instant) == :two_sources

  fixes_are_sightings(instant)
  two_sources_remain(instant, sensors, tolerance, sensors[a].source, sensors[b].source)
  two_sources_count(instant.fixes(), sensors[a].source, sensors[b].source)
  if instant.sightings[a] is some(first) and instant.sightings[b] is some(second) {
    two_sources_leave_it_open(instant.fixes(), first.fix, second.fix, tolerance)
    prove instant.has(:disputed)
  }
}

proof fn two_sources_count(fixes: [Fix], a: Source, b: Source) {
  require every fix in fixes { fix.source == a or fix.source == b }
  claim source_count(fixes) <= 2
  claim if a != b and is_reporting(fixes, a) and is_reporting(fixes, b) { source_count(fixes) == 2 }

  (has_a, has_b) = (is_reporting(fixes, a), is_reporting(fixes, b))
  count_same(
    every_source,
    source => is_reporting(fixes, source),
    source => (source == a and has_a) or (source == b and has_b),
  )
}
