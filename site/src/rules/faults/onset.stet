// Finds where a fault that isn't a freeze began, and whether it jumped or drifted.
//
// The answer depends on which rows are fitted, so each of these tries the next on several choices:
// - `find_onset` goes back to the last moment of calm, and to the last lasting one.
// - `onset_after_calm` ends just after the sensor is caught, and once it's well out.
// - `onset_in_recent` leaves out as many of the earliest samples as it can.
// - `fitted_onset` chooses between a step and a ramp.
import ../due { longest_hold }
import ../geometry { Point }
import ../log { second }
import ../stretches { Stretch }
import ../vote { Margin }
import ./fault { Fault, Pattern }
import ./fit { Fit, Sample, hides_change }
import ./recovery { recovery_time }
import ./thresholds { calm_error, head_start, least_change, plain_error }
import ./trace { Trace }

pub data Onset { pattern: Pattern, row: Int }

// The least that the fits get beyond the moment of being caught, and before it.
const rows_after = 5
const readings_after = 2
const rows_before = 30

// In any less, a slow sensor has so few readings that its noise can pass for a change.
const shortest_look_back = 300 * second

// A noisy drift often looks calm for a moment, and its last stretch can then pass for the whole. So
// this also goes back to a lasting calm, and takes a drift that was well under way by then.
pub fn find_onset(trace: Trace, fault: Fault, previous: Fault?) -> Onset? {
  near = onset_after_calm(trace, fault, previous, 0)
  if near?.pattern.is_sudden(trace.tolerance) == true { return near }
  far = onset_after_calm(trace, fault, previous, recovery_time) else return near
  :drifted(rate) = far.pattern else return near
  later = near?.row else return far
  gone = distance_drifted(rate, trace.time(later) - trace.time(far.row))
  if gone > head_start(trace.tolerance) { far } else { near }
}

// A sensor that's always a little off is caught before its drift has gone far enough to show. So
// this takes a second look once it's well past the tolerance, and keeps the later onset.
fn onset_after_calm(trace: Trace, fault: Fault, previous: Fault?, calm_for: Int) -> Onset? {
  first = min((previous?.last else -1) + 1, fault.caught)
  end = until_back(trace, fault)
  soon = min(shown_by(trace, fault.caught), end)
  further = trace.outvoted_errors(Stretch { first: soon, last: end })
      .first_where(((_, it)) => not it.offset.is_within(plain_error(trace.tolerance)))?.0
    else soon

  // Each look has the row by which the change must have come, and the last row that's fitted.
  [(fault.caught, soon), (further, further)]
    .filter_map(((seen, last)) => {
      samples = lead_up(trace, fault.caught, Stretch { first, last }, calm_for)
      onset_in_recent(samples, seen, trace.tolerance)
    })
    .filter(onset => onset.row <= fault.caught)
    .max_by(onset => onset.row)
}

// The fault's last row before the sensor first jumps back. What comes later, though it may be the
// same fault, would only blur how it began.
fn until_back(trace: Trace, fault: Fault) -> Int {
  for row in fault.caught + 1..fault.last + 1 {
    if trace.offset(row)?.is_within(trace.tolerance) != true { continue }
    if trace.step_into(row) is some((step, _)) and not step.is_within(trace.tolerance) {
      return row - 1
    }
  }

  fault.last
}

// A slow sensor's drift looks like a jump until it has given a reading or two more. Those after a
// gap don't show how it began.
fn shown_by(trace: Trace, caught: Int) -> Int {
  var row = caught
  for _ in 0..readings_after { row = trace.next_reading(row) else row }
  before_gap = trace.instants.partition_point(it => it.unseen <= trace.instants[caught].unseen) - 1
  min(max(row, caught + rows_after), before_gap)
}

// The offsets that the fits get from these rows. They begin a good way before the sensor was last
// calm for the time `calm_for`, but leave out the slow wander that a long log would add.
fn lead_up(trace: Trace, caught: Int, rows: Stretch, calm_for: Int) -> List<Sample> {
  var samples = List<Sample>(), settled: Int? = none, near_until: Int? = none
  for row in reverse rows.first..=rows.last {
    instant = trace.instants[row]
    offset = trace.measured_error(row)?.offset else continue
    if settled is some(calm) {
      is_too_early = calm - row > max(rows_before, 3 * (caught - calm))
      if is_too_early or not offset.is_within(trace.tolerance) { break }
    } else if row < caught and offset.is_within(calm_error(trace.tolerance)) {
      until = near_until else row
      near_until = until
      if trace.instants[until].seen_since(instant) >= calm_for { settled = until }
    } else {
      near_until = none
    }

    unattributed_rows = trace.unattributed.partition_point(it => it < row)
    samples.push(Sample {
      row,
      time: instant.time,
      offset,
      gap_time: instant.unseen,
      unattributed_rows,
    })
  }

  samples.reversed()
}

// An earlier shift that did no harm can outweigh the fault. So this looks only as far back as it
// takes to find a change that follows a steady spell at least as long as itself, and isn't just
// noise.
fn onset_in_recent(samples: [Sample], seen: Int, tolerance: Margin) -> Onset? {
  end = try samples.last()?.time
  var look_back = shortest_look_back
  while end - look_back > samples[0].time {
    recent = samples[samples.partition_point(it => it.time < end - look_back)..]
    if recent.size >= rows_before
        and fitted_onset(recent, seen, tolerance) is some(onset)
        and onset.row >= recent[recent.size / 2].row
        and (onset.pattern.is_sudden(tolerance) or fit.stands_out(recent)) {
      return onset
    }

    look_back += look_back / 2
  }

  fitted_onset(samples, seen, tolerance)
}

// The jump or the drift that best explains the samples, of those that begin by the row `seen`.
fn fitted_onset(samples: [Sample], seen: Int, tolerance: Margin) -> Onset? {
  latest = try samples.find_where(sample => sample.row == seen)
  step = try fit.best(:step, samples, latest)
  ramp = try fit.best(:ramp, samples, latest - 1)
  if is_jump(samples, step, ramp, tolerance) {
    (before, after) = (samples[step.start - 1], samples[step.start])
    was_watched = not hides_change(before, after)
      and (after.row == before.row + 1 or after.time - before.time <= longest_hold)
    return Onset {
      pattern: if was_watched { :jumped(step.change) } else { :strayed },
      row: after.row,
    }
  }

  if not shows(ramp, samples[ramp.start], samples[latest], tolerance) { return none }
  for i in max(1, ramp.start)..=latest {
    (before, after) = (samples[i - 1], samples[i])
    if not hides_change(before, after) or not shows(ramp, before, after, tolerance) { continue }

    // Much of a drift could be hidden here, so the rows before speak for themselves.
    earlier = fitted_onset(samples[..i], before.row, tolerance)
    if earlier?.pattern is some(:drifted(_)) { return earlier }
    if i > ramp.start { return Onset { pattern: :strayed, row: after.row } }
  }

  Onset { pattern: :drifted(ramp.change), row: samples[ramp.start].row }
}

// Most of a jump comes between one reading and the next. If only one reading shows it, a ramp fits
// just as well, so a tie goes to the jump.
fn is_jump(samples: [Sample], step: Fit, ramp: Fit, tolerance: Margin) -> Bool {
  size = step.change.length()
  at_once = samples[step.start].offset.minus(samples[step.start - 1].offset).length()
  size >= least_change(tolerance)
    and 5 * at_once >= 3 * size
    and step.explained >= 0.999 * ramp.explained
}

// Whether a drift goes far enough to show, between two samples.
fn shows(ramp: Fit, from: Sample, to: Sample, tolerance: Margin) -> Bool {
  distance_drifted(ramp.change, to.time - from.time) >= least_change(tolerance)
}

fn distance_drifted(per_minute: Point, time: Int) -> i128 {
  i128(per_minute.length()) * time / (60 * second)
}
