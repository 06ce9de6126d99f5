// Follows one sensor's error through a log, for the account of its faults. It has no part in the
// vote.
//
// A slow sensor's reading falls behind a ship that moves, and catches up with the next one. Errors
// that were measured from it would do the same, so it's first brought up to date.
import ../course { Course, part_of }
import ../due { longest_hold, longest_pause }
import ../geometry { Point, metres }
import ../placed { Placed }
import ../replay { Instant, Sighting }
import ../stretches { Stretch }
import ../vote { Fix, Margin, agree, most_sensors, widest_margin }
import ./thresholds { stale_slack }

// `offset` is the step to the sensor's position from where the sources that are independent of it
// put the ship. `slack` is how far that may still be out of date.
pub data Error { offset: Point, slack: Int }

// One sensor's errors, with the votes that they're from and the tolerance of those. There's an
// error for each row, which is none if there's nothing sure to measure it from. `unattributed` has
// the rows, in order, where that's because it may have been another sensor's.
pub data Trace {
  instants: [Instant],
  tolerance: Margin,
  sensor: Int,
  errors: List<Error?>,
  unattributed: List<Int> = [],
}

pub fn Trace.offset(self, row: Int) -> Point? { @errors[row]?.offset }

pub fn Trace.time(self, row: Int) -> Int { @instants[row].time }

pub fn Trace.placed(self, row: Int) -> read Placed? { @instants[row].placed(@sensor) }

pub fn Trace.is_outvoted(self, row: Int) -> Bool { @instants[row].standing(@sensor) == :outvoted }

pub fn Trace.has_gap_between(self, earlier: Int, later: Int) -> Bool {
  @instants[later].unseen_since(@instants[earlier]) > 0
}

// Whether two rows are near enough for a change between them to be one step.
pub fn Trace.are_close(self, earlier: Int, later: Int) -> Bool {
  later == earlier + 1 or @time(later) - @time(earlier) <= longest_hold
}

// The ship's travel since an old reading isn't the sensor's error, so that's measured in the row
// where the reading was new. placed.stet compares this with a reading's other rows.
pub fn Trace.measured_row(self, row: Int) -> Int? {
  it = try @placed(row)
  is_old = it.taken_row == it.first_row or @time(row) - @time(it.first_row) <= longest_hold
  if is_old { it.first_row } else { row }
}

// The error of the reading that stands in this row.
pub fn Trace.measured_error(self, row: Int) -> Error? { @errors[try @measured_row(row)] }

// Each of these rows in which the sensor is outvoted, with its error there.
pub fn Trace.outvoted_errors(self, rows: Stretch) -> List<(Int, Error)> {
  var found = List<(Int, Error)>()
  for row in rows.first..=rows.last {
    if @is_outvoted(row) and @errors[row] is some(error) { found.push((row, error)) }
  }

  found
}

// How far the error moved with a new reading in this row, and the slack in that.
pub fn Trace.step_into(self, row: Int) -> (Point, Int)? {
  if row == 0 or @placed(row)?.first_row != row { return none }
  (before, after) = (try @measured_error(row - 1), try @errors[row])
  some((after.offset.minus(before.offset), before.slack + after.slack))
}

// The rows in which the readings before and after this row's were new, if that's close to it.
pub fn Trace.previous_reading(self, row: Int) -> Int? {
  other = try @instants.get(row - 1)?.placed(@sensor)?.first_row
  if @are_close(other, row) { other } else { none }
}

pub fn Trace.next_reading(self, row: Int) -> Int? {
  for other in row + 1..@instants.size {
    if not @are_close(row, other) { break }
    if @placed(other)?.first_row == other { return other }
  }

  none
}

// Each sensor's fix in each row, brought up to date. All of a log's traces share it.
pub type Present { fixes: List<List<Fix?>> }

pub fn present_of(instants: [Instant]) -> Present {
  Present {
    fixes: List.filled_by(instants[0].sightings.size, sensor => up_to_date(instants, sensor)),
  }
}

pub fn trace_of(instants: [Instant], present: Present, sensor: Int, tolerance: Margin) -> Trace {
  claim result.sensor == sensor and identical(result.instants, instants)

  var errors = List<Error?>(), decided = 0, fixes = List<Fix>()
  for row, instant in instants {
    if instant.verdict() != :undecided { decided = row }
    fixes.clear()
    for other in witnesses(instant, instants[decided], sensor, tolerance) {
      fixes.push(present.fixes[other][row] else continue)
    }

    errors.push(error_from(instant.sightings[sensor], fixes, tolerance))
  }

  Trace { instants, tolerance, sensor, errors }
}

// The sensors of other sources that aren't outvoted. Sensors that are scattered around one in the
// middle can all outvote each other, and then there's only their word to go by.
//
// Where there's no majority, a faulty sensor may be among the others. So this leaves out those that
// were outvoted when the vote was last `decided`, and has none unless the rest agree.
fn witnesses(instant: Instant, decided: Instant, sensor: Int, tolerance: Margin) -> List<Int> {
  own = instant.placed(sensor)?.fix.source else return []
  var others = List<Int>()
  for other, sighting in instant.sightings {
    if sighting is some(it) and it.placed.fix.source != own { others.push(other) }
  }

  if not lacks_majority(instant) {
    trusted = others.filter(other => instant.standing(other) != :outvoted)
    return if trusted.is_empty() { others } else { trusted }
  }

  others.retain(other => decided.standing(other) != :outvoted)
  fixes = others.filter_map(other => instant.placed(other)?.fix)
  if fixes.all(a => fixes.all(b => agree(a, b, tolerance))) { others } else { [] }
}

pub fn lacks_majority(instant: Instant) -> Bool {
  not instant.is_near_thing and instant.verdict() == :undecided
}

// Each source has the same weight, but a fix that's much more out of date than another has none.
// Unreliable ones only count if the vote has already taken their word.
fn error_from(sighting: Sighting?, fixes: [Fix], tolerance: Margin) -> Error? {
  (own, least) = (try sighting, try fixes.min_by(it => it.slack)?.slack)
  if least == widest_margin and own.standing != :outvoted { return none }
  var totals = [Total {}; most_sensors], slack = 0
  for fix in fixes {
    if fix.slack > least + stale_slack(tolerance) { continue }
    totals[fix.source].add(fix.position)
    slack = max(slack, fix.slack)
  }

  var ship = Total {}
  for total in totals {
    if total.count > 0 { ship.add(total.mean()) }
  }

  Error { offset: own.placed.fix.position.minus(ship.mean()), slack }
}

// This runs for each source in each row, so it keeps no list of its points.
data Total { north: Int = 0, east: Int = 0, count: Int = 0 }

fn Total.add(edit self, point: Point) {
  (@north, @east, @count) = (@north + point.north, @east + point.east, @count + 1)
}

fn Total.mean(self) -> Point { Point { north: @north / @count, east: @east / @count } }

// A sensor's fix in each row. An old one is moved on toward its next, if that can be trusted. One
// that was unreliable when it was taken only comes to agree by its slack, so it gets the widest.
fn up_to_date(instants: [Instant], sensor: Int) -> List<Fix?> {
  var fixes = instants.map(it => it.placed(sensor)?.fix), next: Int? = none
  for row, instant in reverse instants {
    it = instant.placed(sensor) else continue
    if it.taken_row == row {
      next = row
    } else if it.fix.slack == 0 {
      continue
    } else if is_unreliable(instants[it.taken_row], sensor) {
      fixes[row] = Fix { ..it.fix, slack: widest_margin }
    } else if next is some(later)
        and not is_unreliable(instants[later], sensor)
        and not ends_steady_spell(instants, sensor, it.taken_row) {
      fixes[row] = moved_on(instants[it.taken_row], instant, instants[later], sensor) else it.fix
    }
  }

  fixes
}

// The sensor is outvoted, or it's among three or more sources that have no majority.
fn is_unreliable(instant: Instant, sensor: Int) -> Bool {
  instant.standing(sensor) == :outvoted or (lacks_majority(instant) and instant.source_count() > 2)
}

// A short run of one reading that follows a long one may be a brief jump, and not a slow reading.
fn ends_steady_spell(instants: [Instant], sensor: Int, row: Int) -> Bool {
  before = instants.get(row - 1)?.placed(sensor) else return false
  before.first_row < before.taken_row and instants[row].placed(sensor)?.first_row == row
}

// The fix of the instant `at`, between two readings. It moves no farther than its slack allows.
fn moved_on(first: Instant, at: Instant, last: Instant, sensor: Int) -> Fix? {
  if last.time - first.time > longest_pause { return none }
  (before, now, after) =
    (try first.placed(sensor)?.fix, try at.placed(sensor)?.fix, try last.placed(sensor)?.fix)
  step = part_of(after.position.minus(before.position), course(first), course(at), course(last))
  allowed = if step.is_within(now.slack) {
    step
  } else {
    Point.toward(step.bearing(), metres(now.slack))
  }

  Fix { ..now, position: now.position.plus(allowed), slack: max(before.slack, after.slack) }
}

fn course(instant: Instant) -> Course { Course { time: instant.time, heading: instant.heading } }
