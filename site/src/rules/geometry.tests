const mast = Mount { forward: 20_000, starboard: 5000 }

test "an arm swings clockwise with the heading" {
  expect mast.arm(0.0) == Point { north: 20_000, east: 5000 }
  expect mast.arm(90.0) == Point { north: -5000, east: 20_000 }
  expect mast.arm(180.0) == Point { north: -20_000, east: -5000 }
  expect mast.arm(270.0) == Point { north: 5000, east: -20_000 }
  expect mast.arm(30.0) == Point { north: 14_821, east: 14_330 }
}

test "every heading's bow has the length that the proofs take it to" (fraction: u16) {
  for tenths in 0..=3600 {
    expect bow(F64(tenths) / 10.0 + F64(fraction) / 655_360.0).is_unit()
  }
}

test "the bow goes clockwise from north, as a compass does" {
  expect [0.0, 30.0, 90.0, 135.0, 180.0, 300.0].map(
    heading => (bow(heading).north, bow(heading).east)
  )
    == [
      (unit, 0),
      (866_025_404, 500_000_000),
      (0, unit),
      (-707_106_781, 707_106_781),
      (-unit, 0),
      (500_000_000, -866_025_404),
    ]
}

test turn_size {
  10.0, 10.0  => 0
  359.0, 1.0  => 34_906_585
  1.0, 359.0  => 34_906_585
  90.0, 270.0 => 3_141_592_654
}

test "an arm agrees with the mount's range and bearing" (
  forward: i16,
  starboard: i16,
  tenths: u16,
) {
  heading = F64(tenths) / 10.0
  ahead = Point { north: forward, east: starboard }
  expected = Point.toward(heading + ahead.bearing(), metres(ahead.length()))
  expect Mount { forward, starboard }.arm(heading).minus(expected).is_within(2)
}

expect mast.to_reference(Point { north: 95_000, east: 220_000 }, 90.0)
  == Point { north: 100_000, east: 200_000 }

expect Point { north: 3000, east: -4000 }.is_within(5000)
expect not Point { north: 3000, east: -4001 }.is_within(5000)
expect not Point { north: 20_000_000_000 }.is_within(5000)
expect Point { east: -7 }.bearing() == 270.0
expect turn_between(359.0, 2.0) == 3.0 and turn_between(2.0, 359.0) == -3.0
expect mean([]) is none
expect mean([Point { north: 2 }, Point { north: 4, east: 6 }]) == Point { north: 3, east: 3 }
