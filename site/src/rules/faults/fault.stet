// What's said of one fault, and what the proofs ask of a list of them.
import ../geometry { Point }
import ../replay { Instant }
import ../vote { Margin }

// A sensor has `strayed` if its readings don't show how it went wrong, as when it starts out wrong,
// or goes wrong in a gap, or beside just one other source that may have moved too.
pub type Pattern = froze | jumped(step: Point) | drifted(per_minute: Point) | strayed

// A freeze, or a jump of more than the tolerance, is never taken for part of a drift.
pub fn Pattern.is_sudden(self, tolerance: Margin) -> Bool {
  self == :froze or (self is :jumped(step) and not step.is_within(tolerance))
}

// `onset`, `caught` and `last` are rows. It's caught when it's first outvoted, and `worst` is the
// farthest that it got from the other sources while it was. That leaves out any wild fixes inside
// it, and `wildest` is how far out the farthest of those was.
pub data Fault {
  sensor: Int,
  pattern: Pattern,
  onset: Int,
  caught: Int,
  last: Int,
  worst: Point,
  wildest: Int = 0,
}

// The vote went against the sensor in the row that the fault names, which is one of its own.
pub spec fn is_founded(fault: Fault, instants: [Instant]) -> Bool {
  0 <= fault.caught < instants.size
    and fault.caught <= fault.last
    and instants[fault.caught].standing(fault.sensor) == :outvoted
}

// Each row in this range at which the sensor is outvoted is in one of the faults.
pub spec fn covers(found: [Fault], instants: [Instant], sensor: Int, from: Int, to: Int) -> Bool {
  every row in from..to {
    instants.get(row)?.standing(sensor) != :outvoted
      or any fault in found { fault.caught <= row <= fault.last }
  }
}
