// Positions on the sea and places on the hull. Lengths are whole millimetres, so that comparing two
// positions is exact, and the vote's rules can be proved.

pub const metre = 1000

// A position on the grid that all the sensors share, or the step from one position to another.
pub data Point { north: Int = 0, east: Int = 0 }

// No hull is this long.
pub const farthest_place = 500 * metre
pub type Place = Int where -farthest_place <= it <= farthest_place

// Where a sensor is on the hull, measured from the reference point.
pub data Mount { forward: Place = 0, starboard: Place = 0 }

pub fn millimetres(length: F64) -> Int { (length * 1000.0).round().to_int_clamped() }
pub fn metres(length: Int) -> F64 { F64(length) / 1000.0 }

pub fn Point.from_metres(north: F64, east: F64) -> Point {
  Point { north: millimetres(north), east: millimetres(east) }
}

// The step of this many metres toward a compass bearing.
pub fn Point.toward(bearing: F64, length: F64) -> Point {
  angle = bearing.to_radians()
  Point.from_metres(length * angle.cos(), length * angle.sin())
}

pub fn Point.plus(self, step: Point) -> Point {
  Point { north: @north + step.north, east: @east + step.east }
}

pub fn Point.minus(self, step: Point) -> Point {
  Point { north: @north - step.north, east: @east - step.east }
}

pub fn Point.length(self) -> Int {
  claim result >= 0

  F64(@north).hypot(F64(@east)).round().to_int_clamped(0)
}

// The compass bearing of a step, in degrees.
pub fn Point.bearing(self) -> F64 { F64(@east).atan2(F64(@north)).to_degrees().floor_mod(360.0) }

pub fn Point.is_within(self, limit: Int) -> Bool {
  claim result == (limit >= 0 and @north * @north + @east * @east <= limit * limit)

  // A wild reading can be so far off that its square would overflow.
  if @north.abs() > limit or @east.abs() > limit { return false }
  @north * @north + @east * @east <= limit * limit
}

pub fn mean(points: [Point]) -> Point? {
  if points.is_empty() { return none }
  Point {
    north: points.sum(point => point.north) / points.size,
    east: points.sum(point => point.east) / points.size,
  }
}

pub fn Mount.length(self) -> Int { Point { north: @forward, east: @starboard }.length() }

// The way that the bow points, as a step whose length is `unit`.
pub data Bow { north: Share, east: Share }

const unit = 1_000_000_000
type Share = Int where -unit <= it <= unit

pub fn bow(heading: F64) -> Bow {
  angle = heading.to_radians()
  Bow { north: share(angle.cos()), east: share(angle.sin()) }
}

fn share(part: F64) -> Share { (part * F64(unit)).round().to_int_clamped(-unit, unit) }

// The prover can't follow a sine or a cosine, so it's only tested that each heading's bow is so.
pub fn Bow.is_unit(self) -> Bool {
  (@north * @north + @east * @east - unit * unit).abs() <= 2 * unit
}

// The step from the reference point to the sensor, when the bow points along `heading`.
pub fn Mount.arm(self, heading: F64) -> Point {
  claim never panics
  claim if bow(heading).is_unit() { @is_at(result, bow(heading)) }

  ahead = bow(heading)
  step = Point {
    north: whole(@forward * ahead.north - @starboard * ahead.east),
    east: whole(@forward * ahead.east + @starboard * ahead.north),
  }

  prove if ahead.is_unit() { @is_at(step, ahead) } by {
    turns_back(@forward, @starboard, ahead.north, ahead.east, step.north, step.east)
    turns_back(@starboard, -@forward, ahead.north, ahead.east, step.east, -step.north)
  }

  step
}

fn whole(shares: Int) -> Int { (shares + unit / 2).floor_div(unit) }

// Seen from the ship, the step goes as far forward and to starboard as the mount is, to within
// 1.01 mm. Starboard is a right angle clockwise from the bow.
pub spec fn Mount.is_at(self, step: Point, ahead: Bow) -> Bool {
  forward = step.north * ahead.north + step.east * ahead.east
  starboard = step.east * ahead.north - step.north * ahead.east
  (forward - @forward * unit).abs() <= 1_010_000_000
    and (starboard - @starboard * unit).abs() <= 1_010_000_000
}

proof fn turns_back(along: Place, across: Int, north: Share, east: Share, a: Int, b: Int) {
  require (north * north + east * east - unit * unit).abs() <= 2 * unit

  spec off_a = a * unit - (along * north - across * east)
  spec off_b = b * unit - (along * east + across * north)

  require off_a.abs() <= unit / 2, off_b.abs() <= unit / 2

  claim (a * north + b * east - along * unit).abs() <= 1_010_000_000

  spec stretch = north * north + east * east - unit * unit
  product_limit(along, farthest_place, stretch, 2 * unit)
  product_limit(off_a, unit / 2, north, unit)
  product_limit(off_b, unit / 2, east, unit)
}

proof fn product_limit(a: Int, most_a: Int, b: Int, most_b: Int) {
  require a.abs() <= most_a, b.abs() <= most_b
  claim (a * b).abs() <= most_a * most_b
}

// Where the reference point is, if a sensor on this mount is at `reading`.
pub fn Mount.to_reference(self, reading: Point, heading: F64) -> Point {
  reading.minus(@arm(heading))
}

// The shortest turn from one heading to another, in degrees, which is positive to starboard.
pub fn turn_between(from: F64, to: F64) -> F64 { (to - from + 180.0).floor_mod(360.0) - 180.0 }

// The size of a turn is in billionths of a radian, so that what's worked out from it can be proved.
pub const radian = 1_000_000_000

// The size of the shortest turn between two headings.
pub fn turn_size(from: F64, to: F64) -> Int {
  claim 0 <= result
  claim if from == to { result == 0 }

  if from == to { return 0 }
  (turn_between(from, to).abs().to_radians() * F64(radian)).round().to_int_clamped(0, 4 * radian)
}
