// Says when a sensor that was outvoted is right again.
//
// It's *back* when a fresh reading is within half the tolerance of the others. One that's always a
// little off never gets there. So once it has settled, it's enough to be that much back from its
// worst. Being back for an instant ends a bout, and for 30 seconds running it's a *recovery*, which
// ends a fault.
import ../due { longest_hold }
import ../log { second }
import ../replay { Sighting }
import ../stretches { Mark }
import ../vote { Margin }
import ./trace { Trace }

pub const recovery_time = 30 * second

// A sensor has settled if it goes this long without being outvoted.
const settling_time = 60 * second

// It was last outvoted in the row `last`. `worst` is its greatest distance in that trouble, or the
// tolerance once that's over.
data Trouble { last: Int = 0, worst: Int }

fn Trouble.note(edit self, row: Int, it: Sighting) {
  if it.standing == :outvoted { (@last, @worst) = (row, max(@worst, it.distance else 0)) }
}

// Whether it agrees, and is half the tolerance nearer than `from`. That takes a fresh reading,
// since a frozen sensor isn't right again just because the ship has come back to where it froze.
fn Trouble.is_back(self, it: Sighting, from: Int, tolerance: Margin) -> Bool {
  it.standing == :agreed
    and it.placed.first_row > @last
    and (it.distance else 0) <= from - tolerance / 2
}

// For each row, `yes` if the sensor is outvoted, and `no` if it's back. This goes by one instant,
// so the reading has to be recent too. Unlike a recovery, it counts a gap toward settling.
pub fn trouble_marks(trace: Trace) -> List<Mark> {
  claim result.size == trace.instants.size
  claim every row, it in result { (it == :yes) == trace.is_outvoted(row) }

  var found = List<Mark>(), trouble = Trouble { worst: trace.tolerance }
  for row, instant in trace.instants {
    it = instant.sightings[trace.sensor] else {
      found.push(:unclear)
      continue
    }

    trouble.note(row, it)
    has_settled = instant.time - trace.time(trouble.last) > settling_time
    from = if has_settled { trouble.worst } else { trace.tolerance }
    is_recent = instant.time - trace.time(it.placed.first_row) <= longest_hold
    if it.standing == :outvoted {
      found.push(:yes)
    } else if is_recent and trouble.is_back(it, from, trace.tolerance) {
      trouble.worst = trace.tolerance
      found.push(:no)
    } else {
      found.push(:unclear)
    }
  }

  found
}

// For each row, whether the sensor has recovered by then. Its time back from its worst counts even
// before it has settled.
//
// A gap starts the count again. Rows in which the sensor isn't checked don't, or a slow one could
// never recover.
pub fn recoveries(trace: Trace) -> List<Bool> {
  var found = List.filled(trace.instants.size, false), trouble = Trouble { worst: trace.tolerance }
  var among: Int? = none, back: Int? = none, last_checked = 0
  for row, instant in trace.instants {
    it = instant.sightings[trace.sensor] else continue
    if it.distance is none { continue }
    trouble.note(row, it)
    step = time_held(trace, last_checked, row)
    among = held_for(trouble.is_back(it, trace.tolerance, trace.tolerance), among, step)
    back = held_for(trouble.is_back(it, trouble.worst, trace.tolerance), back, step)
    has_settled = instant.seen_since(trace.instants[trouble.last]) > settling_time
    if (if has_settled { back } else { among }) is some(time) and time >= recovery_time {
      (found[row], trouble.worst) = (true, trace.tolerance)
    }

    last_checked = row
  }

  found
}

// How long something has held without a break, or none if it doesn't hold.
fn held_for(holds: Bool, before: Int?, step: Int?) -> Int? {
  if not holds { return none }
  if before is some(time) and step is some(more) { time + more } else { 0 }
}

// From one row in which a sensor is checked to the next, or none across a gap. A silence between
// them isn't counted.
fn time_held(trace: Trace, earlier: Int, row: Int) -> Int? {
  if trace.has_gap_between(earlier, row) { return none }
  wait = trace.time(row) - trace.time(earlier)
  if wait <= longest_hold { wait } else { trace.time(earlier + 1) - trace.time(earlier) }
}
