// Lays the sea out on the screen, with north at the top.
import ../rules/geometry { Point, metre, metres }
import ../rules/log { Sensor }
import ./axis { round_up }

// `center` is drawn at (x, y), and a metre is `scale` units long.
pub data Projection { center: Point, x: F64, y: F64, scale: F64 }

pub fn Projection.place(self, point: Point) -> (F64, F64) {
  step = point.minus(@center)
  ((@x + metres(step.east) * @scale).round_to(1), (@y - metres(step.north) * @scale).round_to(1))
}

pub fn Projection.corner(self, point: Point) -> Text {
  (x, y) = @place(point)
  "{x} {y}"
}

// A log doesn't give the hull's size, so this is a supply ship's, or larger if the sensors need it.
// These are in metres.
pub data Hull { half_length: F64, half_beam: F64 }

pub fn hull_for(sensors: [Sensor]) -> Hull {
  forward = sensors.map(sensor => metres(sensor.mount.forward.abs())).max() else 0.0
  abeam = sensors.map(sensor => metres(sensor.mount.starboard.abs())).max() else 0.0
  half_length = max(max(40.0, 1.35 * forward), 2.0 * abeam)
  Hull { half_length, half_beam: max(half_length / 4.2, 1.1 * abeam) }
}

// How many metres the close-up shows from its middle to its rim. It grows in round steps, so that
// it doesn't pump in and out as the instant moves.
pub fn close_up_radius(center: Point, positions: [Point], tolerance: Int) -> F64 {
  farthest = positions.map(position => position.minus(center).length()).max() else 0
  needed = metres(max(farthest + tolerance / 2, max(metre, 3 * tolerance / 2)))
  step = round_up(needed / 3.0)
  step * (needed / step).ceil()
}

expect Projection { center: Point { north: 5000 }, x: 100.0, y: 50.0, scale: 2.0 }.place(Point {
  north: 8000,
  east: 4000,
}) == (108.0, 44.0)

expect close_up_radius(Point {}, [], 3000) == 6.0
expect close_up_radius(Point {}, [Point { east: -9000 }], 3000) == 15.0
