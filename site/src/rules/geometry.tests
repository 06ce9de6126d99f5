const mast = Mount { forward: 20_000, starboard: 5000 }

test "an arm swings clockwise with the heading" {
  expect mast.arm(0.0) == Point { north: 20_000, east: 5000 }
  expect mast.arm(90.0) == Point { north: -5000, east: 20_000 }
  expect mast.arm(180.0) == Point { north: -20_000, east: -5000 }
  expect mast.arm(270.0) == Point { north: 5000, east: -20_000 }
  expect mast.arm(30.0) == Point { north: 14_821, east: 14_330 }
}

test "an arm agrees with the mount's range and bearing" (
  forward: i16,
  starboard: i16,
  tenths: u16,
) {
  heading = F64(tenths) / 10.0
  ahead = Point { north: forward, east: starboard }
  expected = Point.toward(heading + ahead.bearing(), metres(ahead.length()))
  expect Mount { forward, starboard }.arm(heading).minus(expected).is_within(2)
}

expect mast.to_reference(Point { north: 95_000, east: 220_000 }, 90.0)
  == Point { north: 100_000, east: 200_000 }

expect Point { north: 3000, east: -4000 }.is_within(5000)
expect not Point { north: 3000, east: -4001 }.is_within(5000)
expect not Point { north: 20_000_000_000 }.is_within(5000)
expect Point { east: -7 }.bearing() == 270.0
expect turn_between(359.0, 2.0) == 3.0 and turn_between(2.0, 359.0) == -3.0
expect mean([]) is none
expect mean([Point { north: 2 }, Point { north: 4, east: 6 }]) == Point { north: 3, east: 3 }
