// Latitude and longitude on WGS 84, and a flat chart of the sea around the ship.
import ./geometry { Point }

// Angles are in billionths of a minute, so that decimal degrees and decimal minutes are both exact.
pub const arc_minute = 1_000_000_000
pub const degree = 60 * arc_minute

// North and east are positive.
pub data Coordinates { latitude: Int, longitude: Int }

pub fn in_degrees(angle: Int) -> F64 { F64(angle) / F64(degree) }

// WGS 84's equatorial radius in metres, and the square of its eccentricity.
const equator = 6_378_137.0
const squashing = 6.694_379_990_14e-3

// The median place, which a few wild ones don't move.
pub fn middle_of(places: [Coordinates]) -> Coordinates? {
  half = places.size / 2
  latitude = try places.map(it => it.latitude).sorted().get(half)

  // Longitudes are put in order from a meridian that most of them are far from.
  is_far_side = places.count(it => it.longitude.abs() > 90 * degree) > half
  in_order = places.map(it => it.longitude).sorted_by(it => (is_far_side and it < 0, it))
  Coordinates { latitude, longitude: in_order[half] }
}

// The sine and cosine of a latitude, and how far it is from the axis and above the equator.
data Parallel { sine: F64, cosine: F64, radius: F64, height: F64 }

fn parallel_of(place: Coordinates) -> Parallel {
  angle = in_degrees(place.latitude).to_radians()
  (sine, cosine) = (angle.sin(), angle.cos())
  normal = equator / (1.0 - squashing * sine * sine).sqrt()
  Parallel { sine, cosine, radius: normal * cosine, height: normal * (1.0 - squashing) * sine }
}

// Where a place is on the chart, and the bearing on the chart of true north there.
pub data Charted { point: Point, north: F64 }

// The chart keeps each place's distance and bearing from its center. So lengths on it are right to
// 0.1% for over 450 km around.
pub fn chart(place: Coordinates, center: Coordinates) -> Charted {
  (here, home) = (parallel_of(place), parallel_of(center))
  apart = in_degrees(place.longitude - center.longitude).to_radians()
  (outward, rise) = (here.radius * apart.cos() - home.radius, here.height - home.height)
  east = here.radius * apart.sin()
  north = rise * home.cosine - outward * home.sine
  up = rise * home.sine + outward * home.cosine
  curvature = equator * (1.0 - squashing).sqrt() / (1.0 - squashing * home.sine * home.sine)
  distance = curvature * north.hypot(east).atan2(curvature + up)
  pole_north = here.sine * home.sine * apart.cos() + here.cosine * home.cosine
  Charted {
    point: Point.toward(east.atan2(north).to_degrees(), distance),
    north: (-here.sine * apart.sin()).atan2(pole_north).to_degrees(),
  }
}

// How far this angle of latitude goes north from a place, and the same of longitude goes east.
pub fn spacing(angle: Int, place: Coordinates) -> Point {
  Point {
    north: chart(Coordinates { ..place, latitude: place.latitude + angle }, place).point.length(),
    east: chart(Coordinates { ..place, longitude: place.longitude + angle }, place).point.length(),
  }
}
