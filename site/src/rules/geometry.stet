// Positions on the sea and places on the hull. Lengths are whole millimetres, so that comparing two
// positions is exact, and the vote's rules can be proved.

pub const metre = 1000

// A position on the grid that all the sensors share, or the step from one position to another.
pub data Point { north: Int = 0, east: Int = 0 }

// Where a sensor is on the hull, measured from the reference point.
pub data Mount { forward: Int = 0, starboard: Int = 0 }

pub fn millimetres(length: F64) -> Int { (length * 1000.0).round().to_int_clamped() }
pub fn metres(length: Int) -> F64 { F64(length) / 1000.0 }

pub fn Point.from_metres(north: F64, east: F64) -> Point {
  Point { north: millimetres(north), east: millimetres(east) }
}

// The step of this many metres toward a compass bearing.
pub fn Point.toward(bearing: F64, length: F64) -> Point {
  angle = bearing.to_radians()
  Point.from_metres(length * angle.cos(), length * angle.sin())
}

pub fn Point.plus(self, step: Point) -> Point {
  Point { north: @north + step.north, east: @east + step.east }
}

pub fn Point.minus(self, step: Point) -> Point {
  Point { north: @north - step.north, east: @east - step.east }
}

pub fn Point.length(self) -> Int {
  claim result >= 0

  F64(@north).hypot(F64(@east)).round().to_int_clamped(0)
}

// The compass bearing of a step, in degrees.
pub fn Point.bearing(self) -> F64 { F64(@east).atan2(F64(@north)).to_degrees().floor_mod(360.0) }

pub fn Point.is_within(self, limit: Int) -> Bool {
  claim result == (limit >= 0 and @north * @north + @east * @east <= limit * limit)

  // A wild reading can be so far off that its square would overflow.
  if @north.abs() > limit or @east.abs() > limit { return false }
  @north * @north + @east * @east <= limit * limit
}

pub fn mean(points: [Point]) -> Point? {
  if points.is_empty() { return none }
  Point {
    north: points.sum(point => point.north) / points.size,
    east: points.sum(point => point.east) / points.size,
  }
}

pub fn Mount.length(self) -> Int { Point { north: @forward, east: @starboard }.length() }

// The step from the reference point to the sensor, when the bow points along `heading`.
pub fn Mount.arm(self, heading: F64) -> Point {
  angle = heading.to_radians()
  (forward, starboard) = (metres(@forward), metres(@starboard))
  Point.from_metres(
    forward * angle.cos() - starboard * angle.sin(),
    forward * angle.sin() + starboard * angle.cos(),
  )
}

// Where the reference point is, if a sensor on this mount is at `reading`.
pub fn Mount.to_reference(self, reading: Point, heading: F64) -> Point {
  reading.minus(@arm(heading))
}

// The shortest turn from one heading to another, in degrees, which is positive to starboard.
pub fn turn_between(from: F64, to: F64) -> F64 { (to - from + 180.0).floor_mod(360.0) - 180.0 }

// The size of a turn is in billionths of a radian, so that what's worked out from it can be proved.
pub const radian = 1_000_000_000

// The size of the shortest turn between two headings.
pub fn turn_size(from: F64, to: F64) -> Int {
  claim 0 <= result
  claim if from == to { result == 0 }

  if from == to { return 0 }
  (turn_between(from, to).abs().to_radians() * F64(radian)).round().to_int_clamped(0, 4 * radian)
}
