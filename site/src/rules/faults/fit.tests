fn samples(easts: [F64]) -> List<Sample> {
  List.filled_by(easts.size, row => Sample {
    row,
    time: row * 1000,
    offset: Point.from_metres(1.0, easts[row]),
  })
}

fn found(shape: Shape, easts: [F64]) -> (Int, Point)? {
  best(shape, samples(easts), easts.size).map(fit => (fit.start, fit.change))
}

expect found(:step, [1.0, 1.0, 1.0, 6.0, 6.0]) == some((3, Point { east: 5000 }))
expect found(:ramp, [2.0, 2.0, 2.0, 1.5, 1.0, 0.5]) == some((2, Point { east: -30_000 }))
expect found(:step, [4.0]) is none and found(:ramp, []) is none
expect best(:step, samples([0.0, 1.0, 1.0, 9.0]), 1)?.start == 1

test "the right shape explains more" {
  (step, ramp) = (samples([0.0, 0.0, 0.0, 4.0, 4.0, 4.0]), samples([0.0, 0.0, 1.0, 2.0, 3.0, 4.0]))
  expect (best(:step, step, 5)?.explained else 0.0) > (best(:ramp, step, 5)?.explained else 99.0)
  expect (best(:ramp, ramp, 5)?.explained else 0.0) > (best(:step, ramp, 5)?.explained else 99.0)
}
