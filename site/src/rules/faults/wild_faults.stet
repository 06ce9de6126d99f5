// Puts a sensor's wild fixes back into its account, once its lasting faults are known.
import ../stretches { Mark, Stretch, bridge, stretches }
import ./explain { unexplained }
import ./fault { Fault, covers, is_founded }
import ./trace { Trace }
import ./wild { WildFix }

// How far out the farthest wild fix inside a lasting fault was.
pub fn wildest(fault: Fault, wild: [WildFix]) -> Int {
  from = wild.partition_point(it => it.reading.rows.last < fault.caught)
  until = wild.partition_point(it => it.reading.rows.first <= fault.last)
  wild[from..until].map(it => it.reading.offset.length()).max() else 0
}

// The rows in which the sensor is outvoted outside its lasting faults, which are its wild fixes'.
pub fn wild_faults(trace: Trace, wild: [WildFix], lasting: [Fault]) -> List<Fault> {
  claim every fault in result {
    fault.sensor == trace.sensor and is_founded(fault, trace.instants)
  }

  claim covers(lasting + result, trace.instants, trace.sensor, 0, trace.instants.size)

  var left = List.filled_by(trace.instants.size, row => if trace.is_outvoted(row) {
    Mark.yes
  } else {
    Mark.no
  })

  for fault in lasting {
    invariant are_left(left, trace, lasting)

    for row in fault.caught..=fault.last { left[row] = :no }
  }

  stretches(left, trace.instants.map(instant => instant.time), bridge)
    .map(rows => wild_fault(trace, wild, rows))
}

// It's a jump by the first wild fix's step, if the reading before that is close enough to show one.
fn wild_fault(trace: Trace, wild: [WildFix], rows: Stretch) -> Fault {
  claim result.sensor == trace.sensor and result.caught == rows.first and result.last == rows.last

  it = wild[wild.partition_point(each => each.reading.rows.last < rows.first)]
  (before, onset) = (it.before.rows.last, it.reading.rows.first)
  fault = Fault { ..unexplained(trace, rows), onset }
  if trace.has_gap_between(before, onset) or not trace.are_close(before, onset) { return fault }
  Fault { ..fault, pattern: :jumped(it.reading.offset.minus(it.before.offset)) }
}

// Only rows in which the sensor is outvoted are marked, and any that isn't is in a lasting fault.
spec fn are_left(left: [Mark], trace: Trace, lasting: [Fault]) -> Bool {
  left.size == trace.instants.size and every row, it in left {
    if it == :yes {
      trace.is_outvoted(row)
    } else {
      covers(lasting, trace.instants, trace.sensor, row, row + 1)
    }
  }
}
