// Tells a freeze from the repeats of a sensor that's slow, coarse or has jumped.
import ../due { longest_hold }
import ../geometry { Point }
import ../replay { unchanged_run }
import ../stretches { Stretch }
import ./thresholds { least_change }
import ./trace { Trace }

// A frozen sensor is caught on a reading that was good when it was new, and that it kept for longer
// than a slow sensor would. The ship has to move away from it meanwhile, since a coarse sensor
// that's drifting also repeats itself. These are the rows of that reading.
pub fn frozen_run(trace: Trace, caught: Int) -> Stretch? {
  run = try unchanged_run(trace.instants, trace.sensor, caught)
  if run.first == caught or is_apart(trace, run.first) { return none }

  // In unattributed rows, it may only have jumped to where the other sensor had gone.
  if is_apart(trace, run.first - 1) and trace.unattributed.has(run.first) { return none }
  if not is_seen_to_move(trace, run) { return none }
  earlier = trace.instants.get(run.first - 1)?.placed(trace.sensor)?.first_row else run.first
  usual_wait = trace.time(run.first) - trace.time(earlier)
  kept = trace.instants[run.last].seen_since(trace.instants[run.first])
  if kept > min(longest_hold, 2 * usual_wait) { run } else { none }
}

fn is_apart(trace: Trace, row: Int) -> Bool {
  (trace.instants.get(row)?.distance(trace.sensor) else 0) > trace.tolerance
}

// Whether the sensor's error moves far enough to show, leaving out what it does across a gap.
fn is_seen_to_move(trace: Trace, run: Stretch) -> Bool {
  var moved = Point {}, latest = trace.offset(run.first) else Point {}, latest_row = run.first
  for row in run.first..=run.last {
    offset = trace.offset(row) else continue
    if not trace.has_gap_between(latest_row, row) { moved = moved.plus(offset.minus(latest)) }
    if not moved.is_within(least_change(trace.tolerance)) { return true }
    (latest, latest_row) = (offset, row)
  }

  false
}
