// Finds where a sensor that was outvoted has been seen to be right again for long enough.
import ../due { longest_hold }
import ../log { second }
import ../replay { Instant }
import ../vote { Margin }

pub const recovery_time = 30 * second

// A sensor has settled if it goes this long without trouble.
pub const settling_time = 60 * second

// For each row, whether the sensor has by then been well back among the others for 30 seconds
// running. One that's always a little off never gets there, so once it has settled it's enough to
// have been well back from its worst for that long.
//
// A gap starts the count again. Rows in which the sensor isn't checked don't, or a slow one could
// never recover.
pub fn recoveries(instants: [Instant], sensor: Int, tolerance: Margin) -> List<Bool> {
  var found = List.filled(instants.size, false)
  var worst: Int = tolerance, last_outvoted = 0, last_checked = 0
  var among: Int? = none, back: Int? = none
  for row, instant in instants {
    it = instant.sightings[sensor] else continue
    off = it.distance else continue
    if it.standing == :outvoted { (worst, last_outvoted) = (max(worst, off), row) }
    is_good = it.standing == :agreed and it.placed.first_row > last_outvoted
    step = time_held(instants, last_checked, row)
    among = held_for(is_good and off <= tolerance - tolerance / 2, among, step)
    back = held_for(is_good and off <= worst - tolerance / 2, back, step)
    has_settled = instant.seen_since(instants[last_outvoted]) > settling_time
    if (if has_settled { back } else { among }) is some(time) and time >= recovery_time {
      (found[row], worst) = (true, tolerance)
    }

    last_checked = row
  }

  found
}

// How long something has held without a break, or none if it doesn't hold.
fn held_for(holds: Bool, before: Int?, step: Int?) -> Int? {
  if not holds { return none }
  if before is some(time) and step is some(more) { time + more } else { 0 }
}

// From one row in which a sensor is checked to the next, or none across a gap. A silence between
// them isn't counted.
fn time_held(instants: [Instant], earlier: Int, row: Int) -> Int? {
  if instants[row].unseen_since(instants[earlier]) > 0 { return none }
  wait = instants[row].time - instants[earlier].time
  if wait <= longest_hold { wait } else { instants[earlier + 1].time - instants[earlier].time }
}
