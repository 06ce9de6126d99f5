// While only two sources can be compared, a change between them may be either's. If the other
// sensor was right before and afterward, any change of its own was undone again. So the changes are
// all taken for this sensor's if they lead straight to where it's then found, and otherwise none
// is.
import ./geometry { Point }
import ./replay { Instant }
import ./trace { Trace, is_open, measured_at }
import ./vote { Margin }

// The trace, with no error in rows whose changes can't be put down to its sensor.
pub fn without_doubt(instants: [Instant], take trace: Trace, tolerance: Margin) -> Trace {
  claim result.sensor == old trace.sensor

  var path: List<Point> = [Point {}], first = 0
  for row, instant in instants {
    if measured_at(instants, trace.sensor, row) != row { continue }
    path.push(trace.offset(row) else continue)
    if not is_confirmed(instant) { continue }
    if path.size > 2 and not is_straight(path, tolerance) {
      for at in first..row {
        if is_confirmed(instants[at]) { continue }
        trace.errors[at] = none
        trace.doubted.push(at)
      }
    }

    path.remove_range(0, path.size - 1)
    first = row + 1
  }

  trace
}

// Three sources with no majority are no better than two.
fn is_confirmed(instant: Instant) -> Bool { not is_open(instant) and instant.source_count() >= 3 }

// Whether no error is over the tolerance back or aside from the first, or from the farthest so far.
fn is_straight(path: [Point], tolerance: Margin) -> Bool {
  way = path[path.size - 1].minus(path[0]).bearing()
  var farthest = path[0]
  for it in path {
    for from in [path[0], farthest] {
      (ahead, aside) = along(it.minus(from), way)
      if min(ahead, 0.0).hypot(aside) > F64(tolerance) { return false }
    }

    if along(it.minus(farthest), way).0 > 0.0 { farthest = it }
  }

  true
}

// How many millimetres a step goes toward a compass bearing, and across it.
fn along(step: Point, bearing: F64) -> (F64, F64) {
  angle = (step.bearing() - bearing).to_radians()
  (F64(step.length()) * angle.cos(), F64(step.length()) * angle.sin())
}
