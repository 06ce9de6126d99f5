// Turns a value for each instant into what a chart draws, in a box of 1000 by 100. It draws nothing
// in the log's `gaps`, which are in order, and each end at an instant.
import ./axis { Axis }
import ./span { Span }

pub const width = 1000.0
pub const height = 100.0

// A chart is split into this many columns, and draws only a little in each, however long the log.
const columns = 500.0

// The items of `times` that a span shows, and one more on each side for lines to run off to.
pub fn visible_rows(times: [Int], span: Span) -> (Int, Int) {
  from = times.partition_point(time => time <= span.from)
  to = times.partition_point(time => time < span.to)
  (max(0, from - 1), min(times.size, to + 1))
}

pub fn nearest_row(times: [Int], time: Int) -> Int {
  after = min(times.partition_point(other => other < time), times.size - 1)
  if after > 0 and time - times[after - 1] <= times[after] - time { after - 1 } else { after }
}

fn gap_ending(gaps: [Span], time: Int) -> Span? {
  gap = try gaps.get(gaps.partition_point(it => it.to < time))
  if gap.to == time { gap } else { none }
}

// An SVG path, which breaks at a gap or where there's no value. It keeps each column's least and
// greatest value, so a single wild reading shows at any zoom.
pub fn line(times: [Int], gaps: [Span], values: [F64?], span: Span, axis: Axis) -> Text {
  var path = "", at = 0
  while at < values.size {
    first = values[at] else {
      at += 1
      continue
    }

    starts_anew = at == 0 or values[at - 1] is none or gap_ending(gaps, times[at]) is not none
    column = (span.share(times[at]) * columns).floor()
    var least = (at, first), greatest = (at, first)
    at += 1
    while values.get(at) is some(some(value))
        and gap_ending(gaps, times[at]) is none
        and (span.share(times[at]) * columns).floor() == column {
      if value < least.1 { least = (at, value) }
      if value > greatest.1 { greatest = (at, value) }
      at += 1
    }

    (a, b) = if least.0 <= greatest.0 { (least, greatest) } else { (greatest, least) }
    start = corner(span.share(times[a.0]), axis.depth(a.1))

    // A line of no length is drawn as a dot, so a reading between two blanks still shows.
    path.add(if starts_anew { "M{start}h0" } else { "L{start}" })
    if b.0 != a.0 {
      path.add("L{corner(span.share(times[b.0]), axis.depth(b.1))}")
    }
  }

  path
}

fn corner(across: F64, down: F64) -> Text {
  "{(across * width).round_to(1)} {(down * height).round_to(1)}"
}

// An instant's cell reaches halfway to each of its neighbours. Before a gap it reaches halfway to
// when the next was due. After one it starts at the instant, unless that leaves it no room at all.
pub fn cell(times: [Int], gaps: [Span], row: Int, span: Span) -> (F64, F64) {
  time = times[row]
  var before = times.get(row - 1) else time
  after = times.get(row + 1).map(next => gap_ending(gaps, next)?.from else next) else time
  if gap_ending(gaps, time) is some(gap) {
    before = if after > time { time } else { time - (gap.from - before) }
  }

  edges =
    [before, after].map(other => ((span.share(time) + span.share(other)) / 2.0).clamp(0.0, 1.0))
  (edges[0], edges[1])
}

// The parts of the view from `left` to `right` that aren't in a gap.
pub fn outside_gaps(gaps: [Span], left: F64, right: F64, span: Span) -> List<(F64, F64)> {
  var parts = List<(F64, F64)>(), from = left
  for gap in gaps[gaps.partition_point(it => span.share(it.to) <= left)..] {
    if span.share(gap.from) >= right { break }
    parts.push((from, span.share(gap.from)))
    from = span.share(gap.to)
  }

  (parts + [(from, right)]).filter(((start, end)) => start < end)
}

// An SVG path that fills the cells of the rows that pass a test. It fills at least a column for
// each.
pub fn bands(times: [Int], gaps: [Span], span: Span, holds: fn(Int) -> Bool) -> Text {
  var runs = List<(F64, F64)>()
  for row in 0..times.size {
    if not holds(row) { continue }
    (left, right) = cell(times, gaps, row, span)
    if right <= left { continue }
    if runs.last() is some((start, end)) and left <= end {
      runs[runs.size - 1] = (start, max(end, right))
    } else {
      runs.push((left, max(right, left + 1.0 / columns)))
    }
  }

  runs.map(((left, right)) => "M{corner(left, 0.0)}V100H{(right * width).round_to(1)}V0Z").join("")
}
