// Joins a sensor's bouts into its lasting faults.
import ../stretches { Stretch }
import ./bouts { bouts }
import ./explain { explain }
import ./fault { Fault, covers, is_founded }
import ./jumps { second_jump }
import ./recovery { recoveries }
import ./trace { Trace }

// A fault is a run of bouts with no recovery between them, of which only the first may be sudden.
pub fn lasting_faults(trace: Trace) -> List<Fault> {
  spec sensor = trace.sensor
  spec instants = trace.instants
  claim every fault in result { fault.sensor == sensor and is_founded(fault, instants) }
  claim covers(result, instants, sensor, 0, instants.size)

  all = bouts(trace)
  if all.size < 2 { return all }
  recovered = recoveries(trace)
  var found = List<Fault>(), first = all[0], last = first.last
  for next in 1..all.size {
    invariant every fault in found { fault.sensor == sensor and is_founded(fault, instants) }
    invariant first.caught <= all[next - 1].caught
    invariant first.sensor == sensor and is_founded(first, instants) and first.last <= last
    invariant every earlier in all[..next] {
      every row in earlier.caught..=earlier.last {
        first.caught <= row <= last or any fault in found { fault.caught <= row <= fault.last }
      }
    }

    bout = all[next]
    if recovered[min(last, bout.caught)..bout.caught].has(true)
        or bout.pattern.is_sudden(trace.tolerance)
        or second_jump(trace, last, bout.caught) is not none {
      found.push(prolonged(trace, first, last, found.last()))
      (first, last) = (bout, bout.last)
    } else {
      last = max(last, bout.last)
    }
  }

  found + [prolonged(trace, first, last, found.last())]
}

// The fault that begins with this bout, and whose trouble keeps coming back until the row `last`.
// Seen whole, what looked like a blip may be a drift.
fn prolonged(trace: Trace, bout: Fault, last: Int, previous: Fault?) -> Fault {
  proved require bout.sensor == trace.sensor
  claim result.sensor == bout.sensor and result.caught == bout.caught and result.last >= last

  if last == bout.last { return bout }
  whole = explain(trace, Stretch { first: bout.caught, last }, none, previous)
  if whole.pattern is :drifted(_) and not bout.pattern.is_sudden(trace.tolerance) { return whole }
  Fault { ..whole, pattern: bout.pattern, onset: bout.onset }
}
