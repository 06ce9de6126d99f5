// Which part of the log is in view, which instant is picked, and which way the position is plotted.
import ./chart/direction { Direction, best_for, best_for_log }
import ./chart/shapes
import ./chart/span { Bounds, Span }
import ./rules/findings { Finding }
import ./rules/listing { Shortest }
import ./session

// Zoomed in to this many instants or fewer, each gets a cell of its own.
const most_cells = 48
const fewest_cells = 8

// An odd number puts whole cells on both sides of the picked instant, and this many fit a phone.
const each_vote_cells = 13

// What was asked for is fitted to the log as it's used, so it can't outlast a change of log.
var asked_span: Span? = none
var asked_time: Int? = none
var asked_direction: Direction? = none

pub live bounds = bounds_of(session.times)
pub live span = @asked_span.map(it => @bounds.fit(it.from, it.length())) else @bounds.whole

// Until an instant is picked, it's the first that's of any interest.
pub live row = match @asked_time {
  some(time) => shapes.nearest_row(session.times, time)
  none => session.listed.first_where(it => it.event != :silent)?.telling_row() else 0
}

pub live instant = session.instants[@row]
pub live is_at_end = @row == session.times.size - 1

pub live plotted = @asked_direction else best_for_log(session.listed, session.instants)

pub live previous_finding =
  session.listed.filter(it => it.telling_row() < @row).max_by(it => it.telling_row())

pub live next_finding =
  session.listed.filter(it => it.telling_row() > @row).min_by(it => it.telling_row())

live rows = shapes.visible_rows(session.times, @span)
pub live times = session.times[@rows.0..@rows.1].list()
pub live instants = session.instants[@rows.0..@rows.1].list()
pub live shows_cells = @times.size <= most_cells

fn bounds_of(all: [Int]) -> Bounds {
  whole = Span { from: all[0], to: all[all.size - 1] }
  Bounds { whole, shortest: least_time(all, fewest_cells) }
}

// The time that this many cells take, where the rows are closest.
fn least_time(all: [Int], cells: Int) -> Int {
  steps = min(cells, all.size - 1)
  List.filled_by(all.size - steps, i => all[i + steps] - all[i]).min() else panic("a log has rows")
}

// The same for the cells around one row, since a log's pace can change.
fn least_time_at(at: Int, cells: Int) -> Int {
  least_time(session.times[max(0, at - cells)..min(session.times.size, at + cells + 1)], cells)
}

pub fn reset() {
  (@asked_span, @asked_time, @asked_direction) = (none, none, none)
}

pub fn plot(chosen: Direction) { @asked_direction = chosen }

// The picked instant is pinned too, or a change of settings could move it out of the view.
pub fn show(from: Int, length: Int) {
  @asked_time = @asked_time else @instant.time
  @asked_span = @bounds.fit(from, length)
}

pub fn show_all() { @asked_span = none }

// Picks the instant that's nearest to a time, and slides the view to it if it's out of sight.
pub fn pick(time: Int) {
  @asked_time = time
  @asked_span = @bounds.reach(@span, @instant.time)
}

// The time that was asked for is kept, so that small advances add up to an instant.
pub fn advance(by: Int) { pick((@asked_time else @instant.time) + by) }

pub fn step(by: Int) {
  pick(session.times[(@row + by).clamp(0, session.times.size - 1)])
}

// Zooms on the picked instant, or on the middle if that's out of sight.
pub fn zoom(factor: F64) {
  anchor = if @span.has(@instant.time) { @instant.time } else { @span.time_at(0.5) }
  zoomed = @bounds.zoom(@span, anchor, factor)
  show(zoomed.from, zoomed.length())
}

// Zooms about a point, and then slides. Both are given as shares of the view's width.
pub fn zoom_and_slide(about: F64, factor: F64, slide: F64) {
  zoomed = @bounds.zoom(@span, @span.time_at(about), factor)
  show(zoomed.time_at(-slide), zoomed.length())
}

pub fn show_each_vote() {
  length = least_time_at(@row, each_vote_cells)
  show(@instant.time - length / 2, length)
}

// The picked instant is pinned, or the new findings could move it.
pub fn line_up_here() {
  @asked_time = @instant.time
  session.set_minute(@instant.time)
}

// The picked instant and the axis are pinned, so that the plots and the vote stay as they are.
pub fn list_from(shortest: Shortest) {
  @asked_time = @asked_time else @instant.time
  plot(@plotted)
  session.set_shortest(shortest)
}

// Shows a finding with some room on each side, and picks the instant that tells most about it.
pub fn show_finding(finding: Finding) {
  (from, to) = (session.times[finding.rows.first], session.times[finding.rows.last])
  room = max((to - from) / 4, least_time_at(finding.telling_row(), fewest_cells))
  show(from - room, to - from + 2 * room)
  pick(session.times[finding.telling_row()])
  if best_for(finding, session.instants) is some(best) { plot(best) }
}
