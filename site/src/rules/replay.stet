// Takes the vote at every instant of a log.
import ./gaps { gap_length, unseen_times }
import ./geometry { Point, mean }
import ./last_reading { is_past_last, voting_with }
import ./log { Log, Row, Sensor }
import ./median { lower_median }
import ./placed { Placed }
import ./stretches { Stretch }
import ./track { is_tracked, track }
import ./vote { Fix, Margin, Source, Standing, every_source }

// One sensor at one instant, with what the vote made of it. `distance` is how far it is from a
// majority, if another source is there.
pub data Sighting { placed: Placed, standing: Standing, distance: Int? }

pub type Verdict = agreed | outvoted | undecided | unchecked

// There's an item in `sightings` for each sensor, which is none if it's silent. It `is_near_thing`
// if there's a dispute, though most of the sources agree on a position. `unseen` is how much of the
// log before it is gaps.
pub data Instant {
  time: Int,
  unseen: Int,
  heading: F64,
  sightings: List<Sighting?>,
  is_near_thing: Bool,
}

pub fn replay(log: Log, tolerance: Margin) -> List<Instant> {
  claim result.size == log.rows.size
  claim every at, instant in result {
    instant.time == log.rows[at].time
      and has_sources_of(instant, log.sensors)
      and is_judged(instant, tolerance)
  }

  claim every at, instant in result {
    every sensor, sighting in instant.sightings {
      is_from_log(sighting?.placed.fix, log, sensor, at)
    }
  }

  claim every at in 1..result.size {
    result[at].unseen - result[at - 1].unseen == gap_length(log.rows, at)
  }

  tracks = List.filled_by(log.sensors.size, sensor => track(log, sensor))
  prove every sensor, each in tracks {
    each.size == log.rows.size
      and every at, placed in each { is_tracked(placed?.fix, log, sensor, at) }
  }

  unseen = unseen_times(log.rows)
  List.filled_by(
    log.rows.size,
    at => judge(log.rows[at], unseen[at], voters(log, tracks, at, tolerance), tolerance),
  )
}

fn voters(log: Log, tracks: [List<Placed?>], at: Int, tolerance: Margin) -> List<Placed?> {
  proved require every sensor, each in tracks {
    0 <= at < each.size and is_tracked(each[at]?.fix, log, sensor, at)
  }

  claim result.size == tracks.size
  claim every sensor, placed in result { is_from_log(placed?.fix, log, sensor, at) }
  claim every sensor, placed in result {
    if placed is some(it) { log.sensors.get(sensor)?.source == it.fix.source }
  }

  List.filled_by(tracks.size, sensor => voting_with(log.rows, tracks, sensor, at, tolerance))
}

// It's the sensor's tracked fix, though after a last reading it may have other slack.
pub spec fn is_from_log(fix: Fix?, log: Log, sensor: Int, at: Int) -> Bool {
  is_tracked(fix, log, sensor, at)
    or (fix is some(it)
      and is_past_last(log.rows, sensor, at)
      and any slack: Margin { is_tracked(Fix { ..it, slack }, log, sensor, at) })
}

// There's a place for each sensor, and its fix counts for the source that the log gives it.
pub spec fn has_sources_of(instant: Instant, sensors: [Sensor]) -> Bool {
  instant.sightings.size == sensors.size and every i, sighting in instant.sightings {
    if sighting is some(it) { it.placed.fix.source == sensors[i].source }
  }
}

// Each sensor's standing is the vote's, among all the sensors that are reporting.
pub spec fn is_judged(instant: Instant, tolerance: Margin) -> Bool {
  every sighting in instant.sightings {
    if sighting is some(it) {
      it.standing == vote.standing(instant.fixes(), it.placed.fix, tolerance)
    }
  }
}

fn judge(row: Row, unseen: Int, placed: [Placed?], tolerance: Margin) -> Instant {
  claim result.time == row.time and result.unseen == unseen and result.sightings.size == placed.size
  claim every sensor, sighting in result.sightings { sighting?.placed.fix == placed[sensor]?.fix }
  claim is_judged(result, tolerance)

  fixes = placed.filter_map(each => each?.fix)
  sightings = placed.map(each => each.map(it => Sighting {
    placed: it,
    standing: vote.standing(fixes, it.fix, tolerance),
    distance: distance_to_majority(fixes, it.fix),
  }))

  prove sightings.filter_map(each => each?.placed.fix) == fixes by { same_fixes(sightings, placed) }
  is_near_thing =
    sightings.any(each => each?.standing == :disputed) and vote.has_majority(fixes, tolerance)
  Instant { time: row.time, unseen, heading: row.heading, sightings, is_near_thing }
}

proof fn same_fixes(sightings: [Sighting?], placed: [Placed?]) {
  require sightings.size == placed.size
  require every i, sighting in sightings { sighting?.placed.fix == placed[i]?.fix }
  claim sightings.filter_map(each => each?.placed.fix) == placed.filter_map(each => each?.fix)

  last = placed.size - 1
  if last >= 0 { same_fixes(sightings[..last], placed[..last]) }
}

// How wide the tolerance would have to be for a majority of the sources to agree with this fix. Of
// two sources, each gets the whole distance between them.
fn distance_to_majority(fixes: [Fix], fix: Fix) -> Int? {
  var farthest: List<Int?> = List.filled(vote.most_sensors, none)
  for other in fixes {
    if other.source == fix.source { continue }
    distance = fix.position.minus(other.position).length() - fix.slack - other.slack
    farthest[other.source] = max(distance, farthest[other.source] else 0)
  }

  lower_median(farthest.filter_map(it => it))
}

// The rows in which a sensor gave the same reading as it did at `row`.
pub fn unchanged_run(instants: [Instant], sensor: Int, row: Int) -> Stretch? {
  first = try instants[row].placed(sensor)?.first_row
  var last = row
  for later in row + 1..instants.size {
    placed = instants[later].placed(sensor) else continue
    if placed.first_row != first { break }
    last = later
  }

  Stretch { first, last }
}

// How long the log was watching, from an earlier instant to this one.
pub fn Instant.seen_since(self, earlier: Instant) -> Int {
  @time - earlier.time - @unseen_since(earlier)
}

// The rest of that time, which is in gaps.
pub fn Instant.unseen_since(self, earlier: Instant) -> Int { @unseen - earlier.unseen }

pub fn Instant.placed(self, sensor: Int) -> read Placed? { @sightings[sensor]?.placed }

pub fn Instant.distance(self, sensor: Int) -> Int? { @sightings[sensor]?.distance }

pub fn Instant.standing(self, sensor: Int) -> Standing? { @sightings[sensor]?.standing }

pub fn Instant.fixes(self) -> List<Fix> { @sightings.filter_map(each => each?.placed.fix) }

pub fn Instant.source_count(self) -> Int { vote.source_count(@fixes()) }

pub fn Instant.has(self, standing: Standing) -> Bool {
  @sightings.any(each => each?.standing == standing)
}

pub fn Instant.sensors_that_are(self, standing: Standing) -> List<Int> {
  List.filled_by(@sightings.size, sensor => sensor).filter(sensor => @standing(sensor) == standing)
}

pub fn Instant.verdict(self) -> Verdict {
  if @has(:outvoted) { return :outvoted }
  if @has(:disputed) { return :undecided }
  if @has(:agreed) { :agreed } else { :unchecked }
}

// The step between the two sensors that are farthest apart, or none if all are silent.
pub fn Instant.widest_step(self) -> Point? {
  fixes = @fixes()
  fixes.flat_map(a => fixes.map(b => a.position.minus(b.position))).max_by(step => step.length())
}

// How far apart those two are.
pub fn Instant.spread(self) -> Int { @widest_step()?.length() else 0 }

// Whether two sensors are more than the tolerance apart, and yet the vote has no quarrel with any.
pub fn Instant.rests_on_slack(self, tolerance: Margin) -> Bool {
  if @has(:outvoted) or @has(:disputed) { return false }
  fixes = @fixes()
  fixes.any(a => fixes.any(b => not a.position.minus(b.position).is_within(tolerance)))
}

// The most votes that went against any sensor that's outvoted.
pub fn Instant.majority(self, tolerance: Margin) -> Int {
  fixes = @fixes()
  suspects = @sightings.filter_map(each => each).filter(it => it.standing == :outvoted)
  suspects
      .flat_map(
        suspect => fixes.map(rival => vote.votes_for(fixes, rival, suspect.placed.fix, tolerance))
      )
      .max()
    else 0
}

// The sensors of the sources that outvoted this one. A silent sensor has no part in the vote.
pub fn Instant.voters_against(self, sensor: Int, tolerance: Margin) -> List<Int> {
  suspect = @sightings[sensor] else return []
  if suspect.standing != :outvoted { return [] }
  sources = vote.sources_against(@fixes(), suspect.placed.fix, tolerance)
  List
    .filled_by(@sightings.size, other => other)
    .filter(other => @sightings[other] is some(it) and sources.has(it.placed.fix.source))
}

// Whether a source's sensors give different answers: only some are outvoted, or there's no position
// that they all agree with.
pub fn Instant.is_split(self, source: Source, tolerance: Margin) -> Bool {
  own = @sightings.filter_map(each => each).filter(it => it.placed.fix.source == source)
  if own.is_empty() { return false }
  fixes = @fixes()
  0 < own.count(it => it.standing == :outvoted) < own.size
    or not fixes.any(rival => vote.backs(fixes, source, rival, tolerance))
}

// Where a source puts the ship, going by its sensors that aren't outvoted.
pub fn Instant.position_by(self, source: Source) -> Point? {
  trusted = @sightings
    .filter_map(each => each)
    .filter(it => it.placed.fix.source == source and it.standing != :outvoted)
  mean(trusted.map(it => it.placed.fix.position))
}

// Where the sources put the ship, with the same weight for each.
pub fn Instant.center(self) -> Point? {
  mean(every_source.filter_map(source => @position_by(source)))
}
