// Cuts the rows in which a sensor is outvoted into bouts. A bout ends where the sensor jumps again,
// or where it's back, unless it's outvoted again within 10 seconds.
import ../stretches { Stretch, bridge, stretches }
import ./explain { explain }
import ./fault { Fault, covers, is_founded }
import ./jumps { Jump, jump_while_out, second_jump }
import ./recovery { trouble_marks }
import ./trace { Trace }

// Each bout is explained as if it were a fault of its own.
pub fn bouts(trace: Trace) -> List<Fault> {
  spec sensor = trace.sensor
  spec instants = trace.instants
  claim every fault in result { fault.sensor == sensor and is_founded(fault, instants) }
  claim covers(result, instants, sensor, 0, instants.size)
  claim are_in_order(result)

  var found = List<Fault>()
  all = stretches(trouble_marks(trace), trace.instants.map(instant => instant.time), bridge)
  for done, stretch in all {
    invariant are_in_order(found)
    invariant every fault in found { done > 0 and fault.caught <= all[done - 1].last }
    invariant every earlier in all[..done] {
      covers(found, instants, sensor, earlier.first, earlier.last + 1)
    }

    var first = stretch.first, last = stretch.first, jump: Jump? = none
    if all.get(done - 1) is some(before) { jump = jump_while_out(trace, before.last, first) }

    for row in stretch.first + 1..stretch.last + 1 {
      invariant stretch.first <= first <= last < row
      invariant are_in_order(found) and every fault in found { fault.caught <= first }
      invariant trace.is_outvoted(first)
      invariant every at in last + 1..row { not trace.is_outvoted(at) }
      invariant every fault in found { fault.sensor == sensor and is_founded(fault, instants) }
      invariant every earlier in all[..done] {
        covers(found, instants, sensor, earlier.first, earlier.last + 1)
      }

      invariant covers(found, instants, sensor, stretch.first, first)

      if not trace.is_outvoted(row) { continue }
      if second_jump(trace, last, row) is some(next) {
        found.push(explain(trace, Stretch { first, last }, jump, found.last()))
        (first, jump) = (row, next)
      }

      last = row
    }

    found.push(explain(trace, Stretch { first, last: stretch.last }, jump, found.last()))
  }

  found
}

spec fn are_in_order(found: [Fault]) -> Bool {
  every i in 1..found.size { found[i - 1].caught <= found[i].caught }
}
