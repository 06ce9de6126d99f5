// Turns a value for each instant into what a chart draws, in a box of 1000 by 100.
import ./axis { Axis }
import ./span { Span }

pub const width = 1000.0
pub const height = 100.0

// A chart is split into this many columns, and draws only a little in each, however long the log.
const columns = 500.0

// The items of `times` that a span shows, and one more on each side for lines to run off to.
pub fn visible_rows(times: [Int], span: Span) -> (Int, Int) {
  from = times.partition_point(time => time <= span.from)
  to = times.partition_point(time => time < span.to)
  (max(0, from - 1), min(times.size, to + 1))
}

pub fn nearest_row(times: [Int], time: Int) -> Int {
  after = min(times.partition_point(other => other < time), times.size - 1)
  if after > 0 and time - times[after - 1] <= times[after] - time { after - 1 } else { after }
}

// An SVG path, which breaks where there's no value. It keeps each column's least and greatest
// value, so a single wild reading shows at any zoom.
pub fn line(times: [Int], values: [F64?], span: Span, axis: Axis) -> Text {
  var path = "", at = 0
  while at < values.size {
    first = values[at] else {
      at += 1
      continue
    }

    starts_anew = at == 0 or values[at - 1] is none
    column = (span.share(times[at]) * columns).floor()
    var least = (at, first), greatest = (at, first)
    while values.get(at) is some(some(value))
        and (span.share(times[at]) * columns).floor() == column {
      if value < least.1 { least = (at, value) }
      if value > greatest.1 { greatest = (at, value) }
      at += 1
    }

    (a, b) = if least.0 <= greatest.0 { (least, greatest) } else { (greatest, least) }
    start = corner(span.share(times[a.0]), axis.depth(a.1))

    // A line of no length is drawn as a dot, so a reading between two blanks still shows.
    path.add(if starts_anew { "M{start}h0" } else { "L{start}" })
    if b.0 != a.0 {
      path.add("L{corner(span.share(times[b.0]), axis.depth(b.1))}")
    }
  }

  path
}

fn corner(across: F64, down: F64) -> Text {
  "{(across * width).round_to(1)} {(down * height).round_to(1)}"
}

// An instant's cell reaches halfway to each of its neighbours.
pub fn cell(times: [Int], row: Int, span: Span) -> (F64, F64) {
  edges = [max(row - 1, 0), min(row + 1, times.size - 1)].map(
    other => ((span.share(times[row]) + span.share(times[other])) / 2.0).clamp(0.0, 1.0)
  )
  (edges[0], edges[1])
}

// An SVG path that fills the cells of the rows that pass a test. It fills at least a column for
// each.
pub fn bands(times: [Int], span: Span, holds: fn(Int) -> Bool) -> Text {
  var runs = List<(F64, F64)>()
  for row in 0..times.size {
    if not holds(row) { continue }
    (left, right) = cell(times, row, span)
    if right <= left { continue }
    if runs.last() is some((start, end)) and left <= end {
      runs[runs.size - 1] = (start, max(end, right))
    } else {
      runs.push((left, max(right, left + 1.0 / columns)))
    }
  }

  runs.map(((left, right)) => "M{corner(left, 0.0)}V100H{(right * width).round_to(1)}V0Z").join("")
}
