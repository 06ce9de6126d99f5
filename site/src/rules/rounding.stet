// Readings in whole metres, or in degrees with few decimals, seem to move against each other,
// though the sensors haven't. This says how much of a movement may be no more than that.
import ./earth { Coordinates, arc_minute, degree, spacing }
import ./geometry { Point, metre }
import ./log { Log }
import ./replay { Instant }
import ./vote { Source }

// Readings in `rounded_degrees` come in steps of this much north and east. A sensor is `unknown` if
// it only ever gives one reading, in whole metres, since it may have frozen there by chance.
pub type Precision = whole | rounded_degrees(Point) | decimal | unknown

const whole_metres = Point { north: metre, east: metre }

// These are three decimals of a minute and five of a degree. Finer steps are too small to matter.
const coarse_angles = [arc_minute / 1000, degree / 100_000]

// This goes by the readings as they were recorded, since a shift gives whole ones decimals.
pub fn precision(log: Log, sensor: Int, center: Coordinates?) -> Precision {
  if log.sensors[sensor].frame == :degrees and center is some(near) {
    places = log.rows.filter_map(row => row.coordinates[sensor])
    if places.is_empty() { return :unknown }
    angle = coarse_angles.first_where(
      step => places.all(it => it.latitude % step == 0 and it.longitude % step == 0)
    ) else return :decimal
    return :rounded_degrees(spacing(angle, near))
  }

  readings = log.rows.filter_map(row => row.readings[sensor])
  if readings.any(it => it.north % metre != 0 or it.east % metre != 0) { return :decimal }
  if readings.any(it => it != readings[0]) { :whole } else { :unknown }
}

// How far rounding can move a source against a sensor during a run, north and east. It's a step for
// each that's rounded. In a log with decimals, whole metres get this only where the ship turns.
pub fn play(recorded: [Precision], run: [Instant], sensor: Int, source: Source) -> Point {
  are_metres_exact = recorded.has(:decimal) and run.all(it => it.heading == run[0].heading)
  precisions = recorded.map(it => if are_metres_exact and it is :whole | :unknown {
    Precision.decimal
  } else {
    it
  })

  steps = List
    .filled_by(precisions.size, other => other)
    .filter(
      other => precisions[other] != :decimal
        and run.any(it => it.placed(other)?.fix.source == source)
    )
    .map(other => precisions[other].step())
  if steps.is_empty() and precisions[sensor] == :unknown { return Point {} }
  precisions[sensor].step().plus(Point {
    north: steps.map(it => it.north).max() else 0,
    east: steps.map(it => it.east).max() else 0,
  })
}

fn Precision.step(self) -> Point {
  match self {
    :rounded_degrees(step) => step
    :whole | :unknown => whole_metres
    :decimal => Point {}
  }
}

// The length of what's left of a step, once that play is taken off.
pub fn beyond(step: Point, allowed: Point) -> Int {
  Point {
    north: max(0, step.north.abs() - allowed.north),
    east: max(0, step.east.abs() - allowed.east),
  }.length()
}
