// Decides whether the changes in a sensor's error are its own, where the vote can't confirm that.
//
// While only two sources can be compared, or more have no majority, a change between them may be
// any one's. If the others were right before and afterward, any change of theirs was undone again.
// So the changes are all attributed to this sensor if they lead straight to where it's then found,
// and otherwise none is.
import ../geometry { Point }
import ../median { lower_median }
import ../replay { Instant }
import ./trace { Trace, lacks_majority }

// In fewer errors than this, the changes themselves would pass for scatter.
const fewest_for_scatter = 20

// The trace, with no error in rows whose changes can't be put down to its sensor.
pub fn attributed(take trace: Trace) -> Trace {
  claim result.sensor == old trace.sensor and identical(result.instants, old trace.instants)

  instants = trace.instants
  var path: List<Point> = [Point {}], first = 0
  for row, instant in instants {
    if trace.measured_row(row) != row { continue }
    path.push(trace.offset(row) else continue)
    if not is_confirmed(instant) { continue }
    if path.size > 2 and not is_straight(path, max(trace.tolerance, widest_scatter(path))) {
      for at in first..row {
        if is_confirmed(instants[at]) { continue }
        trace.errors[at] = none
        trace.unattributed.push(at)
      }
    }

    path.remove_range(0, path.size - 1)
    first = row + 1
  }

  trace
}

// Three sources with no majority are no better than two.
fn is_confirmed(instant: Instant) -> Bool {
  not lacks_majority(instant) and instant.source_count() >= 3
}

// About the most that noise alone puts between two errors. It goes by how much each step differs
// from the one before, which a drift adds nothing to.
fn widest_scatter(path: [Point]) -> Int {
  if path.size < fewest_for_scatter { return 0 }
  steps = List.filled_by(path.size - 1, i => path[i + 1].minus(path[i]))
  3
    * (lower_median(List.filled_by(steps.size - 1, i => steps[i + 1].minus(steps[i]).length()))
      else 0)
}

// Whether no error is over this far back or aside from the first, or from the farthest so far.
fn is_straight(path: [Point], limit: Int) -> Bool {
  way = path[path.size - 1].minus(path[0]).bearing()
  var farthest = path[0]
  for it in path {
    for from in [path[0], farthest] {
      (ahead, aside) = along(it.minus(from), way)
      if min(ahead, 0.0).hypot(aside) > F64(limit) { return false }
    }

    if along(it.minus(farthest), way).0 > 0.0 { farthest = it }
  }

  true
}

// How many millimetres a step goes toward a compass bearing, and across it.
fn along(step: Point, bearing: F64) -> (F64, F64) {
  angle = (step.bearing() - bearing).to_radians()
  (F64(step.length()) * angle.cos(), F64(step.length()) * angle.sin())
}
