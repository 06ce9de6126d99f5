// Which way the position plot looks. A fault that's all north shows nothing on East.
import ../rules/findings { Finding }
import ../rules/replay { Instant }

pub table Direction | label: Str {
  north             | "North"
  east              | "East"
}

// The one that shows the first fault best, or else the first dispute.
pub fn best_for_log(found: [Finding], instants: [Instant]) -> Direction {
  first = found.first_where(it => it.event is :fault(_))
    else found.first_where(it => it.event is :undecided(..))
    else return :east
  best_for(first, instants) else :east
}

// This is none for a finding in which no sensors are apart.
pub fn best_for(finding: Finding, instants: [Instant]) -> Direction? {
  apart = match finding.event {
    :fault(fault) => if fault.pattern is :jumped(step) { step } else { fault.worst }
    :undecided(..) =>
      instants[finding.telling_row()].widest_step() else panic("a dispute takes two sensors")
    else => return none
  }

  if apart.north.abs() > apart.east.abs() { Direction.north } else { Direction.east }
}
