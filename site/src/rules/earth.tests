fn at(latitude: F64, longitude: F64) -> Coordinates {
  Coordinates {
    latitude: (latitude * 6e10).round().to_int_clamped(),
    longitude: (longitude * 6e10).round().to_int_clamped(),
  }
}

// The metres in a degree north and east, by the series in the nautical tables.
fn degree_lengths(latitude: F64) -> (F64, F64) {
  angle = latitude.to_radians()
  (
    111_132.92 - 559.82 * (2.0 * angle).cos() + 1.175 * (4.0 * angle).cos(),
    111_412.84 * angle.cos() - 93.5 * (3.0 * angle).cos() + 0.118 * (5.0 * angle).cos(),
  )
}

type Tenths = Int where -850 <= it <= 850
type Longitude = Int where -180 <= it <= 180
type Kilometres = Int where -300 <= it <= 300
type Bearing = Int where 0 <= it < 360

test "a step of 100 m keeps its length to 0.1% and its true bearing, 300 km off both ways" (
  tenths: Tenths,
  longitude: Longitude,
  off: (Kilometres, Kilometres),
  bearing: Bearing,
) {
  (latitude, meridian) = (F64(tenths) / 10.0, F64(longitude))
  (per_north, per_east) = degree_lengths(latitude)
  center = at(latitude + F64(off.0) * 1000.0 / per_north, meridian + F64(off.1) * 800.0 / per_east)
  angle = F64(bearing).to_radians()
  (ahead, aside) = (100.0 * angle.cos() / per_north, 100.0 * angle.sin() / per_east)
  from = chart(at(latitude, meridian), center)
  step = chart(at(latitude + ahead, meridian + aside), center).point.minus(from.point)
  expect 99_900 <= step.length() <= 100_100
  expect geometry.turn_between(from.north + F64(bearing), step.bearing()).abs() < 0.1
}

test "the pole and the far side of the earth are on the chart" {
  expect chart(at(89.999, 180.0), at(89.999, 0.0)).point.north / 100 == 2233
  expect 19_900 < chart(at(-58.5, -178.1), at(58.5, 1.9)).point.length() / 1_000_000 < 20_100
}

test "the middle isn't moved by a wild place, even across the 180th meridian" {
  expect middle_of([at(10.0, 10.0), at(58.5, 1.9), at(58.5, 1.9)]) == at(58.5, 1.9)
  across = [at(1.0, 179.9), at(1.0, 179.8), at(1.0, 10.0), at(1.0, -179.9), at(1.0, -179.8)]
  expect middle_of(across) == at(1.0, 179.9)
  expect middle_of([]) is none
}
