// Finds the second jump of a sensor that's already in trouble. A fault's first is left to
// onset.stet, which has the calm before it to go by.
import ../geometry { Point }
import ../stretches { bridge }
import ./trace { Trace }

// The row in which a sensor's error moved by this step.
pub data Jump { row: Int, step: Point }

// The sensor's trouble last showed in the row `last`, and it's outvoted in `row`. This is any jump
// that parts the two. If it only dipped back for a moment, that's the same trouble.
pub fn second_jump(trace: Trace, last: Int, row: Int) -> Jump? {
  if last >= row - 1 { return sharp_step(trace, row) }
  if jump_while_out(trace, last, row) is some(jump) { return jump }
  has_rested = trace.time(row) - trace.time(last) > bridge
    and trace.instants[row - 1].standing(trace.sensor) == :agreed
  if has_rested { sharp_step(trace, row) } else { none }
}

// Beside a slow sensor, the vote may not go against this one in every row that it's out. This is
// its jump between two rows where it did, if it stayed out all the while and ended somewhere else.
pub fn jump_while_out(trace: Trace, last: Int, row: Int) -> Jump? {
  var found: Jump? = none
  for at in last + 1..row + 1 {
    if (try trace.measured_error(at)).offset.is_within(trace.tolerance) { return none }
    if found is none { found = sharp_step(trace, at) }
  }

  (before, after) = (try trace.measured_error(last), try trace.measured_error(row))
  if after.offset.minus(before.offset).is_within(trace.tolerance) { none } else { found }
}

// The step into this row, if it dwarfs its neighbours and is more than old readings could explain.
fn sharp_step(trace: Trace, row: Int) -> Jump? {
  (step, slack) = try trace.step_into(row)
  if step.is_within(trace.tolerance + slack) { return none }
  neighbours = [trace.previous_reading(row), trace.next_reading(row)].filter_map(
    other => trace.step_into(try other)?.0
  )
  if neighbours.all(other => 3 * other.length() <= step.length()) {
    Jump { row, step }
  } else {
    none
  }
}
