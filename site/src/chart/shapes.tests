const times = [0, 10, 20, 30, 40]
const all = Span { from: 0, to: 40 }
const to_ten = Axis { low: 0.0, high: 10.0, step: 5.0 }

expect visible_rows(times, Span { from: 12, to: 28 }) == (1, 4)

expect visible_rows(times, Span { from: 10, to: 30 }) == (1, 4)
  and visible_rows(times, all) == (0, 5)

expect [-5, 14, 16, 99].map(time => nearest_row(times, time)) == [0, 1, 2, 4]

test "a line breaks where there's no value" {
  expect line(times, [], [0.0, 10.0, none, 2.5, none], all, to_ten) == "M0 100h0L250 0M750 75h0"
}

test "neighbouring cells make one band" {
  expect bands(times, [], all, row => row != 2) == "M0 0V100H375V0ZM625 0V100H1000V0Z"
}

test "one wild instant shows in a long log" {
  many = List.filled_by(50_001, i => i)
  whole = Span { from: 0, to: 50_000 }
  path = line(many, [], many.map(i => some(if i == 25_017 { 10.0 } else { 0.0 })), whole, to_ten)
  expect path.contains("L500.3 0L") and path.size < 10_000
  expect bands(many, [], whole, row => row == 25_017) == "M500.3 0V100H502.3V0Z"
}

test "a line breaks at a gap that's narrower than a column" {
  path = line(
    [0, 1, 20, 21],
    [Span { from: 2, to: 20 }],
    [0.0, 0.0, 10.0, 10.0],
    Span { from: 0, to: 50_000 },
    to_ten,
  )
  expect path == "M0 100h0M0.4 0h0"
}

test "a stretch is cut at each gap in it" {
  gaps = [Span { from: 2, to: 5 }, Span { from: 15, to: 20 }, Span { from: 30, to: 60 }]
  expect outside_gaps(gaps, 0.25, 1.0, all) == [(0.25, 0.375), (0.5, 0.75)]
}

test "a log's last row has a cell, even after a gap" {
  expect cell([0, 5, 40], [Span { from: 10, to: 40 }], 2, all) == (0.9375, 1.0)
}
