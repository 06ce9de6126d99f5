// Everything that the report lists: the faults, what can't be decided, the gaps, and who fell
// silent.
import ./due { longest_hold }
import ./faults/fault { Fault, is_founded }
import ./faults/faults { faults }
import ./faults/trace { present_of }
import ./geometry { Point, metre }
import ./lineup { Lineup, Lining, Refusal }
import ./log { second }
import ./replay { Instant, unchanged_run }
import ./rounding { Precision }
import ./stretches { Mark, Stretch, bridge, stretches }
import ./stuck { StuckVote, stuck_votes }
import ./vote { Margin, Source, every_source }

// Why a disagreement can't be decided. It's `borderline` if some sensor agrees with both sides.
pub type Impasse = one_source | two_sources | no_majority | borderline

// A sensor is `maybe_frozen` if it was still while others moved. It `voted_stuck` if, at that row,
// it helped to outvote another, and all that did so were stuck. `no_rows` is a gap, and
// its finding has the row on each side.
pub type Event =
  | fault(Fault)
  | undecided(impasse: Impasse, spread: Int)
  | maybe_frozen
  | voted_stuck(row: Int)
  | silent
  | no_rows(length: Int)
  | not_lined_up(Refusal)

// `rows` runs from the onset to the last row that shows it. `stuck_voters` are the sensors that
// outvoted a faulty one at an instant when all of them were stuck.
pub data Finding { event: Event, sensors: List<Int>, rows: Stretch, stuck_voters: List<Int> = [] }

const shortest_silence = 10 * second

// A reading is suspiciously still if it's unchanged this long while the others move this far.
const suspicious_wait = 30 * second
const suspicious_movement = metre / 2

// They're in order of onset. `instants` are the votes on the log that's lined up.
pub fn findings(instants: [Instant], lined: Lineup, tolerance: Margin) -> List<Finding> {
  claim every finding in result { has_grounds(finding, instants, lined.linings.size) }
  claim every sensor in 0..lined.linings.size { lists_blame(result, instants, sensor) }
  claim every impasse: Impasse {
    impasse == :borderline or lists_impasse(result, instants, impasse)
  }

  claim lists_borderline(result, result, instants)
  claim lists_gaps(result, instants)
  claim every sensor, lining in lined.linings {
    lining is not :refused(_) or any finding in result { is_refusal(finding, sensor, instants) }
  }

  claim every finding in result { fits_lining(finding, lined.linings) }

  (blamed, stuck) = blame(instants, lined.linings.size, tolerance)
  var found = blamed + gaps_in(instants)
  for sensor, lining in lined.linings {
    if lining is :refused(why) {
      whole = Stretch { first: 0, last: instants.size - 1 }
      found.push(Finding { event: :not_lined_up(why), sensors: [sensor], rows: whole })
    } else {
      found += still_spells(instants, sensor, lined.precisions, blamed) + silences(instants, sensor)
    }
  }

  found += stuck_spells(instants, stuck, found)
  for done, impasse in Impasse.all {
    invariant every earlier in Impasse.all[..done] {
      if earlier == :borderline {
        lists_borderline(found, blamed, instants)
      } else {
        lists_impasse(found, instants, earlier)
      }
    }

    found += notable_disputes(instants, impasse, blamed)
  }

  found.sorted_by(finding => finding.onset(instants))
}

// What has to have happened for a finding to single out a sensor, or to be a gap.
pub spec fn has_grounds(finding: Finding, instants: [Instant], sensor_count: Int) -> Bool {
  match finding.event {
    :fault(fault) => 0 <= fault.sensor < sensor_count
      and finding.sensors == [fault.sensor]
      and is_founded(fault, instants)
    :maybe_frozen => any instant in instants { instant.source_count() >= 3 }
    :voted_stuck(row) => 0 <= row < instants.size and instants[row].has(:outvoted)
    :no_rows(_) => is_gap_before(finding, instants, finding.rows.last)
    :undecided(..) | :silent | :not_lined_up(_) => true
  }
}

spec fn is_refusal(finding: Finding, sensor: Int, instants: [Instant]) -> Bool {
  finding.event is :not_lined_up(_)
    and finding.sensors == [sensor]
    and finding.rows.first == 0
    and finding.rows.last == instants.size - 1
}

// Only a sensor that was refused is listed as not lined up, and it's never listed as silent.
spec fn fits_lining(finding: Finding, linings: [Lining]) -> Bool {
  if finding.event is not :not_lined_up(_) | :silent { return true }
  finding.sensors is [sensor]
    and (linings.get(sensor) is some(:refused(_))) == (finding.event != :silent)
}

// Each instant at which the sensor is outvoted is in one of its faults.
pub spec fn lists_blame(found: [Finding], instants: [Instant], sensor: Int) -> Bool {
  every row, instant in instants {
    instant.standing(sensor) != :outvoted or any finding in found { blames(finding, sensor, row) }
  }
}

pub spec fn blames(finding: Finding, sensor: Int, row: Int) -> Bool {
  finding.sensors == [sensor]
    and finding.event is :fault(fault)
    and fault.caught <= row <= finding.rows.last
}

// Each instant that has this impasse is in a stretch that's listed as undecided for that reason.
pub spec fn lists_impasse(found: [Finding], instants: [Instant], impasse: Impasse) -> Bool {
  every row, instant in instants {
    impasse_at(instant) != impasse or any finding in found { leaves_open(finding, impasse, row) }
  }
}

// So is each borderline instant, unless it's within 10 seconds of a listed fault.
spec fn lists_borderline(found: [Finding], faulty: [Finding], instants: [Instant]) -> Bool {
  every row, instant in instants {
    impasse_at(instant) != :borderline
      or (any finding in found { leaves_open(finding, :borderline, row) })
      or any finding in faulty { is_fringe(instant.time, finding, instants) }
  }
}

spec fn is_fringe(time: Int, finding: Finding, instants: [Instant]) -> Bool {
  finding.event is :fault(_)
    and instants.get(finding.rows.first) is some(first)
    and instants.get(finding.rows.last) is some(last)
    and first.time - 10_000 <= time <= last.time + 10_000
}

pub spec fn leaves_open(finding: Finding, impasse: Impasse, row: Int) -> Bool {
  finding.event is :undecided(reason, _) and reason == impasse and finding.rows.has(row)
}

pub spec fn lists_gaps(found: [Finding], instants: [Instant]) -> Bool {
  every row in 1..instants.size {
    instants[row].unseen == instants[row - 1].unseen
      or any finding in found { is_gap_before(finding, instants, row) }
  }
}

pub spec fn is_gap_before(finding: Finding, instants: [Instant], row: Int) -> Bool {
  1 <= row < instants.size
    and finding.event is :no_rows(length)
    and length != 0
    and length == instants[row].unseen - instants[row - 1].unseen
    and finding.sensors.is_empty()
    and finding.rows.last == row
}

// A finding for each fault, and the votes against them that came from stuck sensors alone.
fn blame(
  instants: [Instant],
  sensor_count: Size,
  tolerance: Margin,
) -> (List<Finding>, List<StuckVote>) {
  claim every finding in result.0 { has_grounds(finding, instants, sensor_count) }
  claim every finding in result.0 { finding.event is :fault(_) }
  claim every sensor in 0..sensor_count { lists_blame(result.0, instants, sensor) }
  claim every it in result.1 {
    0 <= it.row < instants.size and instants[it.row].has(:outvoted)
  }

  sensors = List.filled_by(sensor_count, sensor => sensor)
  if instants.all(it => sensors.all(sensor => it.standing(sensor) != :outvoted)) { return ([], []) }
  present = present_of(instants)
  var blamed = List<Finding>(), stuck = List<StuckVote>()
  for sensor in 0..sensor_count {
    for fault in faults(instants, present, sensor, tolerance) {
      rows = Stretch { first: fault.onset, last: fault.last }
      votes = stuck_votes(instants, fault, tolerance)
      stuck_voters = Set.of(votes.map(it => it.sensor)).keys().sorted()
      blamed.push(Finding { event: :fault(fault), sensors: [sensor], rows, stuck_voters })
      stuck += votes
    }
  }

  (blamed, stuck)
}

// Any fault that grows or fades slowly is borderline on its way, and that isn't news.
fn notable_disputes(instants: [Instant], impasse: Impasse, blamed: [Finding]) -> List<Finding> {
  proved require every finding in blamed { finding.event is :fault(_) }
  claim every finding in result { finding.event is :undecided(..) }
  claim impasse == :borderline or lists_impasse(result, instants, impasse)
  claim impasse != :borderline or lists_borderline(result, blamed, instants)

  all = disputes(instants, impasse)
  if impasse != :borderline { return all }
  all.filter(
    finding => instants[finding.rows.first..=finding.rows.last].any(
      instant => not blamed.any(fault => fault.is_near(instant.time, instants))
    )
  )
}

fn Finding.is_near(self, time: Int, instants: [Instant]) -> Bool {
  instants[@rows.first].time - bridge <= time <= instants[@rows.last].time + bridge
}

pub fn impasse_at(instant: Instant) -> Impasse? {
  claim (result is not none) == (instant.has(:disputed) and not instant.has(:outvoted))

  if instant.verdict() != :undecided { return none }
  match instant.source_count() {
    1 => :one_source
    2 => :two_sources
    else => if instant.has(:agreed) or instant.is_near_thing { :borderline } else { :no_majority }
  }
}

fn stretches_where(instants: [Instant], within: Int, holds: fn(Instant) -> Bool) -> List<Stretch> {
  marks = instants.map(instant => if holds(instant) { Mark.yes } else { Mark.no })
  stretches(marks, instants.map(instant => instant.time), within)
}

fn disputes(instants: [Instant], impasse: Impasse) -> List<Finding> {
  claim every finding in result { finding.event is :undecided(..) }
  claim lists_impasse(result, instants, impasse)

  stretches_where(instants, bridge, instant => impasse_at(instant) == impasse).map(rows => {
    open = instants[rows.first..=rows.last].filter(instant => impasse_at(instant) == impasse)
    sensors = List
      .filled_by(open[0].sightings.size, sensor => sensor)
      .filter(sensor => open.any(instant => instant.standing(sensor) == :disputed))
    spread = open.map(instant => instant.spread()).max() else 0
    Finding { event: :undecided(impasse, spread), sensors, rows }
  })
}

fn silences(instants: [Instant], sensor: Int) -> List<Finding> {
  claim every finding in result { finding.event == :silent and finding.sensors == [sensor] }

  stretches_where(instants, 0, instant => instant.sightings[sensor] is none)
    .filter(rows => duration(instants, rows) >= shortest_silence)
    .map(rows => Finding { event: :silent, sensors: [sensor], rows })
}

fn gaps_in(instants: [Instant]) -> List<Finding> {
  claim every finding in result { is_gap_before(finding, instants, finding.rows.last) }
  claim lists_gaps(result, instants)

  var found = List<Finding>()
  for row in 1..instants.size {
    length = instants[row].unseen_since(instants[row - 1])
    if length == 0 { continue }
    rows = Stretch { first: row - 1, last: row }
    found.push(Finding { event: :no_rows(length), sensors: [], rows })
  }

  found
}

// A frozen sensor on a ship that stays put looks perfect, and is never outvoted. A spell that's
// only cut off from a listed freeze by wild fixes is part of that.
fn still_spells(
  instants: [Instant],
  sensor: Int,
  precisions: [Precision],
  blamed: [Finding],
) -> List<Finding> {
  claim every finding in result { finding.event == :maybe_frozen }
  claim result.is_empty() or any instant in instants { instant.source_count() >= 3 }

  freezes = blamed.filter(it => it.sensors == [sensor] and it.is_freeze())
  var found = List<Finding>(), row = 0
  while row < instants.size {
    run = unchanged_run(instants, sensor, row)
    if run is some(rows)
        and is_suspicious(instants[rows.first..=rows.last], sensor, precisions)
        and not freezes.any(it => it.rows.has(row)) {
      found.push(Finding { event: :maybe_frozen, sensors: [sensor], rows })
    }

    row = (run?.last else row) + 1
  }

  found
}

fn Finding.is_freeze(self) -> Bool { @event is :fault(fault) and fault.pattern == :froze }

// A finding for each unchanged reading behind these votes, unless it's listed as frozen already.
fn stuck_spells(instants: [Instant], votes: [StuckVote], listed: [Finding]) -> List<Finding> {
  claim every finding in result {
    any it in votes { finding.event == :voted_stuck(it.row) }
  }

  frozen = listed.filter(it => it.event == :maybe_frozen or it.is_freeze())
  var found = List<Finding>(), seen = Set.of(frozen.map(it => (it.sensors[0], it.rows.first)))
  for it in votes.sorted_by(each => each.row) {
    if seen.has((it.sensor, it.since)) { continue }
    seen.add((it.sensor, it.since))
    rows = unchanged_run(instants, it.sensor, it.row) else panic("a voter has a reading")
    found.push(Finding { event: :voted_stuck(it.row), sensors: [it.sensor], rows })
  }

  found
}

// Like blame, suspicion takes the word of two other sources.
fn is_suspicious(run: [Instant], sensor: Int, precisions: [Precision]) -> Bool {
  claim if result {
    any instant in run { instant.source_count() >= 3 }
  }

  if run[run.size - 1].seen_since(run[0]) < suspicious_wait { return false }
  if run.any(instant => instant.standing(sensor) == :outvoted) { return false }
  witnessed = run.filter(
    it => it.time - run[0].time > longest_hold
      and it.source_count() >= 3
      and it.standing(sensor) == :agreed
  )
  moving = every_source.count(source => {
    play = rounding.play(precisions, run, sensor, source)
    movement(witnessed, sensor, source, play) > suspicious_movement
  })

  moving >= 2
}

// How far another source moves, as seen from this sensor. An old reading seems to move in a turn,
// so what its slack could explain doesn't count, and nor does the play that rounding gives.
fn movement(instants: [Instant], sensor: Int, source: Source, play: Point) -> Int {
  claim if instants.is_empty() { result == 0 }

  steps = instants.filter_map(instant => {
    own = try instant.placed(sensor)
    if own.fix.source == source { return none }
    slack = instant.fixes().filter(fix => fix.source == source).map(fix => fix.slack).max()
    some(((try instant.position_by(source)).minus(own.fix.position), own.fix.slack + try slack))
  })

  (start, start_slack) = steps.min_by(((_, slack)) => slack) else return 0
  steps.map(((step, slack)) => rounding.beyond(step.minus(start), play) - slack - start_slack).max()
    else 0
}

// A stretch lasts until the next row, if there is one, but not through a gap.
pub fn duration(instants: [Instant], rows: Stretch) -> Int {
  instants[min(rows.last + 1, instants.size - 1)].seen_since(instants[rows.first])
}

pub fn Finding.onset(self, instants: [Instant]) -> Int {
  if @event is :no_rows(length) {
    instants[@rows.last].time - length
  } else {
    instants[@rows.first].time
  }
}

pub fn Finding.length(self, instants: [Instant]) -> Int {
  if @event is :no_rows(length) { length } else { duration(instants, @rows) }
}

// A jump's size is its step. Any other fault's is the farthest that it got from the other sources.
pub fn Finding.size(self) -> Int? {
  match @event {
    :fault(fault) => if fault.pattern is :jumped(step) {
      step.length()
    } else {
      fault.worst.length()
    }
    :undecided(_, spread) => spread
    :maybe_frozen | :voted_stuck(_) | :silent | :no_rows(_) | :not_lined_up(_) => none
  }
}

// The row that shows it best, which for a fault is when the vote first went against it.
pub fn Finding.telling_row(self) -> Int {
  match @event {
    :fault(fault) => fault.caught
    :voted_stuck(row) => row
    else => @rows.first
  }
}

// A third source can show, before or afterward, which of two was wrong. But while they alone
// disagree neither may be singled out, so these are a finding's rows up to any such instant.
pub fn Finding.witnessed_rows(self, instants: [Instant]) -> Stretch {
  if @event is :silent | :undecided(..) | :no_rows(_) | :not_lined_up(_) { return @rows }
  var first = @telling_row(), last = @telling_row()
  while first > @rows.first and @can_caption(instants[first - 1]) { first -= 1 }
  while last < @rows.last and @can_caption(instants[last + 1]) { last += 1 }
  Stretch { first, last }
}

// Where a stuck sensor is itself outvoted, that fault has the caption.
fn Finding.can_caption(self, instant: Instant) -> Bool {
  impasse_at(instant) != :two_sources
    and not (@event is :voted_stuck(_) and instant.standing(@sensors[0]) == :outvoted)
}
