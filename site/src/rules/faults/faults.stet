// Says how an outvoted sensor went wrong, and when. Only the vote blames a sensor: this explains
// what the vote has found, by looking back at what led up to it.
import ../replay { Instant }
import ../stretches { Mark, Stretch, bridge, stretches }
import ../vote { Margin }
import ./attribution { attributed }
import ./fault { Fault, covers, is_founded }
import ./freeze { frozen_run }
import ./jumps { Jump, jump_while_out, second_jump }
import ./onset { find_onset }
import ./recovery { recoveries, trouble_marks }
import ./trace { Present, Trace, trace_of }
import ./wild { WildFix, tamed_instants, tamed_trace, wild_fixes }

// The lasting faults are explained as they would be without any wild fixes, which are listed last.
pub fn faults(
  instants: [Instant],
  present: Present,
  sensor: Int,
  tolerance: Margin,
) -> List<Fault> {
  // Only a sensor that was outvoted has a fault, and each instant at which it was is in one.
  claim every fault in result { fault.sensor == sensor and is_founded(fault, instants) }
  claim covers(result, instants, sensor, 0, instants.size)

  if instants.all(it => it.standing(sensor) != :outvoted) { return [] }
  trace = trace_of(instants, present, sensor, tolerance)
  wild = wild_fixes(trace)
  if wild.is_empty() { return lasting_faults(trace) }
  tamed = tamed_instants(instants, sensor, wild)
  lasting = lasting_faults(tamed_trace(trace, tamed, wild))
  lasting.map(fault => Fault { ..fault, wildest: wildest(fault, wild) })
    + wild_faults(trace, wild, lasting)
}

fn wildest(fault: Fault, wild: [WildFix]) -> Int {
  from = wild.partition_point(it => it.reading.rows.last < fault.caught)
  until = wild.partition_point(it => it.reading.rows.first <= fault.last)
  wild[from..until].map(it => it.reading.offset.length()).max() else 0
}

// The rows in which the sensor is outvoted outside its lasting faults, which are its wild fixes'.
fn wild_faults(trace: Trace, wild: [WildFix], lasting: [Fault]) -> List<Fault> {
  claim every fault in result {
    fault.sensor == trace.sensor and is_founded(fault, trace.instants)
  }

  claim covers(lasting + result, trace.instants, trace.sensor, 0, trace.instants.size)

  var left = trace.instants.map(it => if it.standing(trace.sensor) == :outvoted {
    Mark.yes
  } else {
    Mark.no
  })

  for fault in lasting {
    invariant are_left(left, trace.instants, trace.sensor, lasting)

    for row in fault.caught..=fault.last {
      invariant are_left(left, trace.instants, trace.sensor, lasting)

      left[row] = :no
    }
  }

  stretches(left, trace.instants.map(instant => instant.time), bridge)
    .map(rows => wild_fault(trace, wild, rows))
}

// Only rows in which the sensor is outvoted are marked, and any that isn't is in a lasting fault.
spec fn are_left(left: [Mark], instants: [Instant], sensor: Int, lasting: [Fault]) -> Bool {
  left.size == instants.size and every row, it in left {
    if it == :yes {
      instants[row].standing(sensor) == :outvoted
    } else {
      covers(lasting, instants, sensor, row, row + 1)
    }
  }
}

// It's a jump by the first wild fix's step, if the reading before that is close enough to show one.
fn wild_fault(trace: Trace, wild: [WildFix], rows: Stretch) -> Fault {
  claim result.sensor == trace.sensor and result.caught == rows.first and result.last == rows.last

  it = wild[wild.partition_point(each => each.reading.rows.last < rows.first)]
  (before, onset) = (it.before.rows.last, it.reading.rows.first)
  fault = Fault { ..unexplained(trace, rows), onset }
  if trace.has_gap_between(before, onset) or not trace.are_close(before, onset) { return fault }

  Fault { ..fault, pattern: :jumped(it.reading.offset.minus(it.before.offset)) }
}

// A fault is a run of bouts with no recovery between them, of which only the first may be sudden.
fn lasting_faults(take measured: Trace) -> List<Fault> {
  spec sensor = (old measured).sensor
  spec instants = (old measured).instants
  claim every fault in result { fault.sensor == sensor and is_founded(fault, instants) }
  claim covers(result, instants, sensor, 0, instants.size)

  trace = attributed(measured)
  all = bouts(trace)
  if all.size < 2 { return all }
  recovered = recoveries(trace)
  var found = List<Fault>(), first = all[0], last = first.last
  for next in 1..all.size {
    invariant every fault in found { fault.sensor == sensor and is_founded(fault, trace.instants) }
    invariant first.caught <= all[next - 1].caught
    invariant first.sensor == sensor and is_founded(first, trace.instants) and first.last <= last
    invariant every earlier in all[..next] {
      every row in earlier.caught..=earlier.last {
        first.caught <= row <= last or any fault in found { fault.caught <= row <= fault.last }
      }
    }

    bout = all[next]
    if recovered[min(last, bout.caught)..bout.caught].has(true)
        or bout.pattern.is_sudden(trace.tolerance)
        or second_jump(trace, last, bout.caught) is not none {
      found.push(prolonged(trace, first, last, found.last()))
      (first, last) = (bout, bout.last)
    } else {
      last = max(last, bout.last)
    }
  }

  found + [prolonged(trace, first, last, found.last())]
}

// The fault that begins with this bout, and whose trouble keeps coming back until the row `last`.
// Seen whole, what looked like a blip may be a drift.
fn prolonged(trace: Trace, bout: Fault, last: Int, previous: Fault?) -> Fault {
  proved require bout.sensor == trace.sensor
  claim result.sensor == bout.sensor and result.caught == bout.caught and result.last >= last

  if last == bout.last { return bout }
  whole = explain(trace, Stretch { first: bout.caught, last }, none, previous)
  if whole.pattern is :drifted(_) and not bout.pattern.is_sudden(trace.tolerance) { return whole }
  Fault { ..whole, pattern: bout.pattern, onset: bout.onset }
}

// Each bout of trouble, explained as if it were a fault of its own.
fn bouts(trace: Trace) -> List<Fault> {
  spec sensor = trace.sensor
  claim every fault in result { fault.sensor == sensor and is_founded(fault, trace.instants) }
  claim covers(result, trace.instants, sensor, 0, trace.instants.size)
  claim are_in_order(result)

  var found = List<Fault>()
  all = stretches(trouble_marks(trace), trace.instants.map(instant => instant.time), bridge)
  for done, stretch in all {
    invariant are_in_order(found)
    invariant every fault in found { done > 0 and fault.caught <= all[done - 1].last }
    invariant every earlier in all[..done] {
      covers(found, trace.instants, sensor, earlier.first, earlier.last + 1)
    }

    var first = stretch.first, last = stretch.first, jump: Jump? = none
    if all.get(done - 1) is some(before) { jump = jump_while_out(trace, before.last, first) }

    for row in stretch.first + 1..stretch.last + 1 {
      invariant stretch.first <= first <= last < row
      invariant are_in_order(found) and every fault in found { fault.caught <= first }
      invariant trace.is_outvoted(first)
      invariant every at in last + 1..row { not trace.is_outvoted(at) }
      invariant every fault in found {
        fault.sensor == sensor and is_founded(fault, trace.instants)
      }

      invariant every earlier in all[..done] {
        covers(found, trace.instants, sensor, earlier.first, earlier.last + 1)
      }

      invariant covers(found, trace.instants, sensor, stretch.first, first)

      if not trace.is_outvoted(row) { continue }
      if second_jump(trace, last, row) is some(next) {
        found.push(explain(trace, Stretch { first, last }, jump, found.last()))
        (first, jump) = (row, next)
      }

      last = row
    }

    found.push(explain(trace, Stretch { first, last: stretch.last }, jump, found.last()))
  }

  found
}

spec fn are_in_order(found: [Fault]) -> Bool {
  every i in 1..found.size { found[i - 1].caught <= found[i].caught }
}

fn explain(trace: Trace, stretch: Stretch, jump: Jump?, previous: Fault?) -> Fault {
  claim result.sensor == trace.sensor
    and result.caught == stretch.first
    and result.last >= stretch.last

  fault = unexplained(trace, stretch)
  if jump is some(it) {
    is_after_gap = trace.has_gap_between(it.row - 1, it.row)
    return Fault {
      ..fault,
      pattern: if is_after_gap { :strayed } else { :jumped(it.step) },
      onset: it.row,
    }
  }

  if frozen_run(trace, fault.caught) is some(frozen) {
    return Fault {
      ..fault,
      pattern: :froze,
      onset: frozen.first,
      last: max(frozen.last, fault.last),
    }
  }

  onset = find_onset(trace, fault, previous) else return fault
  Fault { ..fault, pattern: onset.pattern, onset: onset.row }
}

// Its size doesn't count what the others' old readings could account for.
fn unexplained(trace: Trace, stretch: Stretch) -> Fault {
  worst = trace.outvoted_errors(stretch)
      .max_by(((_, it)) => it.offset.length() - it.slack)?.1.offset
    else panic("a sensor is only outvoted while other sources report")
  Fault {
    sensor: trace.sensor,
    pattern: :strayed,
    onset: stretch.first,
    caught: stretch.first,
    last: stretch.last,
    worst,
  }
}
