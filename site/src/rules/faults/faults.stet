// Says how an outvoted sensor went wrong, and when. Only the vote blames a sensor: this explains
// what the vote has found, by looking back at what led up to it.
import ../due { longest_hold }
import ../geometry { Point }
import ../log { second }
import ../replay { Instant }
import ../stretches { Mark, Stretch, bridge, stretches }
import ../vote { Margin }
import ./attribution { attributed }
import ./fault { Fault, Pattern, covers, is_founded }
import ./fit { Fit, Sample }
import ./freeze { frozen_run }
import ./jumps { Jump, jump_while_out, second_jump }
import ./recovery { recoveries, recovery_time, settling_time }
import ./thresholds { calm_error, head_start, least_change, plain_error }
import ./trace { Error, Present, Trace, trace_of }
import ./wild { WildFix, tamed_instants, tamed_trace, wild_fixes }

// The least that the fits get beyond the moment of being caught, and before it.
const rows_after = 5
const readings_after = 2
const rows_before = 30

// In any less, a slow sensor has so few readings that its noise can pass for a change.
const shortest_look_back = 300 * second

// The lasting faults are explained as they would be without any wild fixes, which are listed last.
pub fn faults(
  instants: [Instant],
  present: Present,
  sensor: Int,
  tolerance: Margin,
) -> List<Fault> {
  // Only a sensor that was outvoted has a fault, and each instant at which it was is in one.
  claim every fault in result { fault.sensor == sensor and is_founded(fault, instants) }
  claim covers(result, instants, sensor, 0, instants.size)

  if instants.all(it => it.standing(sensor) != :outvoted) { return [] }
  trace = trace_of(instants, present, sensor, tolerance)
  wild = wild_fixes(trace)
  if wild.is_empty() { return lasting_faults(trace) }
  tamed = tamed_instants(instants, sensor, wild)
  lasting = lasting_faults(tamed_trace(trace, tamed, wild))
  lasting.map(fault => Fault { ..fault, wildest: wildest(fault, wild) })
    + wild_faults(trace, wild, lasting)
}

fn wildest(fault: Fault, wild: [WildFix]) -> Int {
  from = wild.partition_point(it => it.reading.rows.last < fault.caught)
  until = wild.partition_point(it => it.reading.rows.first <= fault.last)
  wild[from..until].map(it => it.reading.offset.length()).max() else 0
}

// The rows in which the sensor is outvoted outside its lasting faults, which are its wild fixes'.
fn wild_faults(trace: Trace, wild: [WildFix], lasting: [Fault]) -> List<Fault> {
  claim every fault in result {
    fault.sensor == trace.sensor and is_founded(fault, trace.instants)
  }

  claim covers(lasting + result, trace.instants, trace.sensor, 0, trace.instants.size)

  var left = trace.instants.map(it => if it.standing(trace.sensor) == :outvoted {
    Mark.yes
  } else {
    Mark.no
  })

  for fault in lasting {
    invariant are_left(left, trace.instants, trace.sensor, lasting)

    for row in fault.caught..=fault.last {
      invariant are_left(left, trace.instants, trace.sensor, lasting)

      left[row] = :no
    }
  }

  stretches(left, trace.instants.map(instant => instant.time), bridge)
    .map(rows => wild_fault(trace, wild, rows))
}

// Only rows in which the sensor is outvoted are marked, and any that isn't is in a lasting fault.
spec fn are_left(left: [Mark], instants: [Instant], sensor: Int, lasting: [Fault]) -> Bool {
  left.size == instants.size and every row, it in left {
    if it == :yes {
      instants[row].standing(sensor) == :outvoted
    } else {
      covers(lasting, instants, sensor, row, row + 1)
    }
  }
}

// It's a jump by the first wild fix's step, if the reading before that is close enough to show one.
fn wild_fault(trace: Trace, wild: [WildFix], rows: Stretch) -> Fault {
  claim result.sensor == trace.sensor and result.caught == rows.first and result.last == rows.last

  it = wild[wild.partition_point(each => each.reading.rows.last < rows.first)]
  (before, onset) = (it.before.rows.last, it.reading.rows.first)
  fault = Fault { ..unexplained(trace, rows), onset }
  if trace.has_gap_between(before, onset) or not trace.are_close(before, onset) { return fault }

  Fault { ..fault, pattern: :jumped(it.reading.offset.minus(it.before.offset)) }
}

// A fault is a run of bouts with no recovery between them, of which only the first may be sudden.
fn lasting_faults(take measured: Trace) -> List<Fault> {
  spec sensor = (old measured).sensor
  spec instants = (old measured).instants
  claim every fault in result { fault.sensor == sensor and is_founded(fault, instants) }
  claim covers(result, instants, sensor, 0, instants.size)

  trace = attributed(measured)
  all = bouts(trace)
  if all.size < 2 { return all }
  recovered = recoveries(trace.instants, trace.sensor, trace.tolerance)
  var found = List<Fault>(), first = all[0], last = first.last
  for next in 1..all.size {
    invariant every fault in found { fault.sensor == sensor and is_founded(fault, trace.instants) }
    invariant first.caught <= all[next - 1].caught
    invariant first.sensor == sensor and is_founded(first, trace.instants) and first.last <= last
    invariant every earlier in all[..next] {
      every row in earlier.caught..=earlier.last {
        first.caught <= row <= last or any fault in found { fault.caught <= row <= fault.last }
      }
    }

    bout = all[next]
    if recovered[min(last, bout.caught)..bout.caught].has(true)
        or bout.pattern.is_sudden(trace.tolerance)
        or second_jump(trace, last, bout.caught) is not none {
      found.push(prolonged(trace, first, last, found.last()))
      (first, last) = (bout, bout.last)
    } else {
      last = max(last, bout.last)
    }
  }

  found + [prolonged(trace, first, last, found.last())]
}

// The fault that begins with this bout, and whose trouble keeps coming back until the row `last`.
// Seen whole, what looked like a blip may be a drift.
fn prolonged(trace: Trace, bout: Fault, last: Int, previous: Fault?) -> Fault {
  proved require bout.sensor == trace.sensor
  claim result.sensor == bout.sensor and result.caught == bout.caught and result.last >= last

  if last == bout.last { return bout }
  whole = explain(trace, Stretch { first: bout.caught, last }, none, previous)
  if whole.pattern is :drifted(_) and not bout.pattern.is_sudden(trace.tolerance) { return whole }
  Fault { ..whole, pattern: bout.pattern, onset: bout.onset }
}

// Each bout of trouble, explained as if it were a fault of its own.
fn bouts(trace: Trace) -> List<Fault> {
  spec sensor = trace.sensor
  claim every fault in result { fault.sensor == sensor and is_founded(fault, trace.instants) }
  claim covers(result, trace.instants, sensor, 0, trace.instants.size)
  claim are_in_order(result)

  var found = List<Fault>()
  all = stretches(
    marks(trace.instants, trace.sensor, trace.tolerance),
    trace.instants.map(instant => instant.time),
    bridge,
  )
  for done, stretch in all {
    invariant are_in_order(found)
    invariant every fault in found { done > 0 and fault.caught <= all[done - 1].last }
    invariant every earlier in all[..done] {
      covers(found, trace.instants, sensor, earlier.first, earlier.last + 1)
    }

    var first = stretch.first, last = stretch.first, jump: Jump? = none
    if all.get(done - 1) is some(before) { jump = jump_while_out(trace, before.last, first) }

    for row in stretch.first + 1..stretch.last + 1 {
      invariant stretch.first <= first <= last < row
      invariant are_in_order(found) and every fault in found { fault.caught <= first }
      invariant trace.is_outvoted(first)
      invariant every at in last + 1..row { not trace.is_outvoted(at) }
      invariant every fault in found {
        fault.sensor == sensor and is_founded(fault, trace.instants)
      }

      invariant every earlier in all[..done] {
        covers(found, trace.instants, sensor, earlier.first, earlier.last + 1)
      }

      invariant covers(found, trace.instants, sensor, stretch.first, first)

      if not trace.is_outvoted(row) { continue }
      if second_jump(trace, last, row) is some(next) {
        found.push(explain(trace, Stretch { first, last }, jump, found.last()))
        (first, jump) = (row, next)
      }

      last = row
    }

    found.push(explain(trace, Stretch { first, last: stretch.last }, jump, found.last()))
  }

  found
}

spec fn are_in_order(found: [Fault]) -> Bool {
  every i in 1..found.size { found[i - 1].caught <= found[i].caught }
}

// A bout is over as soon as the sensor looks to have recovered, however briefly.
fn marks(instants: [Instant], sensor: Int, tolerance: Margin) -> List<Mark> {
  claim result.size == instants.size
  claim every row, it in result {
    (it == :yes) == (instants[row].standing(sensor) == :outvoted)
  }

  var found = List<Mark>(), worst: Int = tolerance, last_outvoted = 0
  for instant in instants {
    has_settled = instant.time - last_outvoted > settling_time
    near = (if has_settled { worst } else { tolerance }) - tolerance / 2
    if instant.standing(sensor) == :outvoted {
      (worst, last_outvoted) = (max(worst, instant.distance(sensor) else 0), instant.time)
      found.push(:yes)
    } else if is_back(instants, instant, sensor, near, last_outvoted) {
      worst = tolerance
      found.push(:no)
    } else {
      found.push(:unclear)
    }
  }

  found
}

// It takes a fresh reading, since a frozen sensor hasn't recovered just because the ship has come
// back to where it froze.
fn is_back(
  instants: [Instant],
  instant: Instant,
  sensor: Int,
  near: Int,
  last_outvoted: Int,
) -> Bool {
  sighting = instant.sightings[sensor] else return false
  taken = instants[sighting.placed.first_row].time
  is_fresh = taken > last_outvoted and instant.time - taken <= longest_hold
  is_fresh and sighting.standing == :agreed and (sighting.distance else 0) <= near
}

fn explain(trace: Trace, stretch: Stretch, jump: Jump?, previous: Fault?) -> Fault {
  claim result.sensor == trace.sensor
    and result.caught == stretch.first
    and result.last >= stretch.last

  fault = unexplained(trace, stretch)
  if jump is some(it) {
    is_after_gap = trace.has_gap_between(it.row - 1, it.row)
    return Fault {
      ..fault,
      pattern: if is_after_gap { :strayed } else { :jumped(it.step) },
      onset: it.row,
    }
  }

  if frozen_run(trace, fault.caught) is some(frozen) {
    return Fault {
      ..fault,
      pattern: :froze,
      onset: frozen.first,
      last: max(frozen.last, fault.last),
    }
  }

  (pattern, onset) = jump_or_drift(trace, fault, previous) else return fault
  Fault { ..fault, pattern, onset }
}

// Its size doesn't count what the others' old readings could account for.
fn unexplained(trace: Trace, stretch: Stretch) -> Fault {
  worst = outvoted_errors(trace, stretch)
      .max_by(((_, it)) => it.offset.length() - it.slack)?.1.offset
    else panic("a sensor is only outvoted while other sources report")
  Fault {
    sensor: trace.sensor,
    pattern: :strayed,
    onset: stretch.first,
    caught: stretch.first,
    last: stretch.last,
    worst,
  }
}

// Each of these rows in which the sensor is outvoted, with its error there.
fn outvoted_errors(trace: Trace, rows: Stretch) -> List<(Int, Error)> {
  var found = List<(Int, Error)>()
  for row in rows.first..=rows.last {
    if trace.is_outvoted(row) and trace.errors[row] is some(error) { found.push((row, error)) }
  }

  found
}

// A noisy drift often looks settled for a moment, and its last stretch can then pass for the whole.
// So this also goes back to a lasting calm, and takes a drift that was well under way by then.
fn jump_or_drift(trace: Trace, fault: Fault, previous: Fault?) -> (Pattern, Int)? {
  near = change_since_calm(trace, fault, previous, 0)
  if near is some((pattern, _)) and pattern.is_sudden(trace.tolerance) { return near }
  far = change_since_calm(trace, fault, previous, recovery_time)
  some((:drifted(rate), began)) = far else return near
  (_, onset) = near else return far
  if distance_drifted(rate, trace.time(onset) - trace.time(began)) > head_start(trace.tolerance) {
    far
  } else {
    near
  }
}

// A sensor that's always a little off is caught before its drift has gone far enough to show. So
// this takes a second look once it's well past the tolerance, and keeps the later onset.
fn change_since_calm(
  trace: Trace,
  fault: Fault,
  previous: Fault?,
  calm_for: Int,
) -> (Pattern, Int)? {
  first = min((previous?.last else -1) + 1, fault.caught)
  end = until_back(trace, fault)
  soon = min(shown_by(trace, fault.caught), end)
  further = outvoted_errors(trace, Stretch { first: soon, last: end })
      .first_where(((_, it)) => not it.offset.is_within(plain_error(trace.tolerance)))?.0
    else soon

  // Each look has the row by which the change must have come, and the last row that's fitted.
  [(fault.caught, soon), (further, further)]
    .filter_map(((seen, last)) => {
      samples = lead_up(trace, fault, Stretch { first, last }, calm_for)
      latest_change(samples, seen, trace.tolerance)
    })
    .filter(((_, onset)) => onset <= fault.caught)
    .max_by(((_, onset)) => onset)
}

// The fault's last row before the sensor first jumps back. What comes later, though it may be the
// same fault, would only blur how it began.
fn until_back(trace: Trace, fault: Fault) -> Int {
  for row in fault.caught + 1..fault.last + 1 {
    if trace.offset(row)?.is_within(trace.tolerance) != true { continue }
    if trace.step_into(row) is some((step, _)) and not step.is_within(trace.tolerance) {
      return row - 1
    }
  }

  fault.last
}

// A slow sensor's drift looks like a jump until it has given a reading or two more. Those after a
// gap don't show how it began.
fn shown_by(trace: Trace, caught: Int) -> Int {
  var row = caught
  for _ in 0..readings_after { row = trace.next_reading(row) else row }
  before_gap = trace.instants.partition_point(it => it.unseen <= trace.instants[caught].unseen) - 1
  min(max(row, caught + rows_after), before_gap)
}

// The offsets that the fits get from these rows. They begin a good way before the sensor last
// looked settled for the time `calm_for`, but leave out the slow wander that a long log would add.
fn lead_up(trace: Trace, fault: Fault, rows: Stretch, calm_for: Int) -> List<Sample> {
  caught = fault.caught
  var samples = List<Sample>(), settled: Int? = none, near_until: Int? = none
  for row in reverse rows.first..=rows.last {
    instant = trace.instants[row]
    offset = trace.measured_error(row)?.offset else continue
    if settled is some(calm) {
      is_too_early = calm - row > max(rows_before, 3 * (caught - calm))
      if is_too_early or not offset.is_within(trace.tolerance) { break }
    } else if row < caught and offset.is_within(calm_error(trace.tolerance)) {
      until = near_until else row
      near_until = until
      if trace.instants[until].seen_since(instant) >= calm_for { settled = until }
    } else {
      near_until = none
    }

    // Unattributed rows hide a change just as a gap does.
    unseen = instant.unseen + trace.unattributed.partition_point(it => it < row)
    samples.push(Sample { row, time: instant.time, unseen, offset })
  }

  samples.reversed()
}

// An earlier shift that did no harm can outweigh the fault. So this looks only as far back as it
// takes to find a change that follows a steady spell at least as long as itself, and isn't just
// noise.
fn latest_change(samples: [Sample], caught: Int, tolerance: Margin) -> (Pattern, Int)? {
  end = try samples.last()?.time
  var look_back = shortest_look_back
  while end - look_back > samples[0].time {
    recent = samples[samples.partition_point(it => it.time < end - look_back)..]
    if recent.size >= rows_before
        and change(recent, caught, tolerance) is some((pattern, onset))
        and onset >= recent[recent.size / 2].row
        and (pattern.is_sudden(tolerance) or fit.stands_out(recent)) {
      return (pattern, onset)
    }

    look_back += look_back / 2
  }

  change(samples, caught, tolerance)
}

// The jump or the drift that best explains the samples, and the row of its onset.
fn change(samples: [Sample], caught: Int, tolerance: Margin) -> (Pattern, Int)? {
  latest = try samples.find_where(sample => sample.row == caught)
  step = try fit.best(:step, samples, latest)
  ramp = try fit.best(:ramp, samples, latest - 1)
  if is_jump(samples, step, ramp, tolerance) {
    (before, after) = (samples[step.start - 1], samples[step.start])
    was_watched = after.unseen == before.unseen
      and (after.row == before.row + 1 or after.time - before.time <= longest_hold)
    return (if was_watched { Pattern.jumped(step.change) } else { Pattern.strayed }, after.row)
  }

  if not shows(ramp, samples[ramp.start], samples[latest], tolerance) { return none }
  for i in max(1, ramp.start)..=latest {
    (before, after) = (samples[i - 1], samples[i])
    if after.unseen == before.unseen or not shows(ramp, before, after, tolerance) { continue }

    // This gap is long enough to hide much of a drift, so the rows before it speak for themselves.
    earlier = change(samples[..i], before.row, tolerance)
    if earlier is some((:drifted(_), _)) { return earlier }
    if i > ramp.start { return (Pattern.strayed, after.row) }
  }

  (Pattern.drifted(ramp.change), samples[ramp.start].row)
}

// Whether a drift goes far enough to show, between two samples.
fn shows(ramp: Fit, from: Sample, to: Sample, tolerance: Margin) -> Bool {
  distance_drifted(ramp.change, to.time - from.time) >= least_change(tolerance)
}

fn distance_drifted(per_minute: Point, time: Int) -> i128 {
  i128(per_minute.length()) * time / (60 * second)
}

// Most of a jump comes between one reading and the next. If only one reading shows it, a ramp fits
// just as well, so a tie goes to the jump.
fn is_jump(samples: [Sample], step: Fit, ramp: Fit, tolerance: Margin) -> Bool {
  size = step.change.length()
  at_once = samples[step.start].offset.minus(samples[step.start - 1].offset).length()
  size >= least_change(tolerance)
    and 5 * at_once >= 3 * size
    and step.explained >= 0.999 * ramp.explained
}
