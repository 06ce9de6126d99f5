// Moves one sensor's readings to the reference point, for every row of a log.
//
// A slow sensor's column has blanks or repeats between its readings. Moving an old reading with a
// new heading would make that sensor look wrong in every turn. So a reading keeps the heading that
// it was taken at, and is given slack for how far the ship may have moved since. Slack can also
// hide a fault, so a reading gets none where the log shows that it isn't out of date.
//
// A reading may also be from rows that are missing just before it. So each row has a missed time
// and a missed turn, which add to the ones that the log shows. In most rows both are 0.
import ./due { has_vote, is_latest, longest_hold, longest_pause, reads, stated_rows }
import ./geometry { Mount, Point, metre, radian, turn_size }
import ./log { Log, Row, is_in_order, second }
import ./placed { Placed }
import ./runs { Run, are_runs, is_untimed, longest_lag, runs, untimed_rows, usual_pace }
import ./slack_limit {
  fits, is_early_turn, is_from_row, is_kept_up, is_latest_reading, is_placed, is_recent_turn,
  is_seen_travel, is_within_limit, may_be_lag, may_be_missed, missed_time, reach, speed, travel,
}
import ./vote { Fix, Source, widest_margin }

// The ship may turn about any point this near the reference point, or as far out as any sensor.
const least_reach = 50 * metre

// This is 2 degrees. A reading that outlasts such a turn isn't merely slow to show it.
const telling_turn = 34_906_585
const half_turn = 3_141_592_654

// One sensor's readings, and what's known of them as a whole. `outlasts_turn` has an item for each
// run, and `untimed` for each row. `witnesses` are the sensors of the other sources.
data Column {
  sensor: Int,
  source: Source,
  mount: Mount,
  reach: Int,
  pace: Int,
  runs: List<Run>,
  outlasts_turn: List<Bool>,
  untimed: List<Bool>,
  witnesses: List<Int>,
}

// The result has an item for each row, which is none where the sensor is silent.
pub fn track(log: Log, sensor: Int) -> List<Placed?> {
  claim result.size == log.rows.size
  claim every at, each in result { is_tracked(each?.fix, log, sensor, at) }

  column = column_of(log, sensor)
  var placed = List<Placed?>()
  for at, stated in stated_rows(log.rows, sensor) {
    each = stated.map(row => column.place(log.rows, row, at))
    prove is_tracked(each?.fix, log, sensor, at) by {
      if stated is some(row) and each is some(it) and is_in_order(log.rows) {
        prove is_latest(log.rows, sensor, row, at)
        prove is_within_limit(it.fix, log, sensor, at)
      }
    }

    placed.push(each)
  }

  placed
}

// A sensor has a fix just when it has a vote. That counts for its own source, and has no more slack
// than the limit.
pub spec fn is_tracked(fix: Fix?, log: Log, sensor: Int, at: Int) -> Bool {
  opaque
  it = fix else return not has_vote(log.rows, sensor, at)
  has_vote(log.rows, sensor, at)
    and log.sensors.get(sensor)?.source == it.source
    and (not is_in_order(log.rows) or is_within_limit(it, log, sensor, at))
}

fn column_of(log: Log, sensor: Int) -> Column {
  claim result.sensor == sensor and result.source == log.sensors[sensor].source
  claim result.mount == log.sensors[sensor].mount and result.reach == reach(log)
  claim result.pace <= 10_000
  claim are_runs(result.runs, log.rows, sensor, log.rows.size)
  claim result.untimed.size == log.rows.size
  claim every at, it in result.untimed { it == is_untimed(log.rows, sensor, at) }

  (all, untimed) = (runs(log.rows, sensor), untimed_rows(log.rows, sensor))
  var column = Column {
    sensor,
    source: log.sensors[sensor].source,
    mount: log.sensors[sensor].mount,
    reach: max(least_reach, log.sensors.map(each => each.mount.length()).max() else 0),
    pace: usual_pace(log.rows, all, untimed),
    runs: all,
    outlasts_turn: [],
    untimed,
    witnesses: List
      .filled_by(log.sensors.size, other => other)
      .filter(other => log.sensors[other].source != log.sensors[sensor].source),
  }

  column.outlasts_turn = column.runs.map(run => column.outlasts(log.rows, run))
  column
}

spec fn Column.describes(self, rows: [Row]) -> Bool {
  is_in_order(rows)
    and are_runs(@runs, rows, @sensor, rows.size)
    and @pace <= 10_000
    and @untimed.size == rows.size
    and every at, it in @untimed { it == is_untimed(rows, @sensor, at) }
}

// Places the reading of the row `stated`, which stands for the row `at`.
fn Column.place(self, rows: [Row], stated: Int, at: Int) -> Placed {
  claim result.fix.source == @source
  claim if @describes(rows) and reads(rows, @sensor, stated) and stated <= at {
    is_from_row(result.fix, rows, @sensor, @mount, @reach, stated, at)
  }

  nth = @runs.partition_point(run => run.last < stated)
  run = @runs[nth]
  Placed {
    reading: run.reading,
    has_changed: nth > 0,
    first_row: run.first,
    stated_row: stated,
    taken_row: run.taken(rows, @pace, stated),
    fix: @fix(rows, nth, stated, at),
  }
}

// The same, given that the reading is in the nth run.
fn Column.fix(self, rows: [Row], nth: Int, stated: Int, at: Int) -> Fix {
  claim result.source == @source
  claim if @describes(rows) and @runs[nth].first <= stated <= min(at, @runs[nth].last) {
    is_placed(result, rows, @sensor, @mount, @reach, @runs, nth, stated, at)
  }

  run = @runs[nth]
  is_old = run.is_old(rows, @pace)
  taken = run.taken(rows, @pace, stated)
  swung = swing(@reach, turn(rows[taken], rows[at]))
  lag = @lag(rows, nth, taken)
  seen = @seen_travel(rows, nth, taken, at)
  travelled = if is_old { max(@travel(rows, nth, at), seen) } else { seen }
  fix = Fix {
    source: @source,
    position: @mount.to_reference(run.reading, rows[taken].heading),
    slack: min(swung + swing(@reach + @mount.length(), lag) + travelled, widest_margin),
  }

  prove if @describes(rows) and run.first <= stated {
    fits(fix, rows, @sensor, @mount, @reach, run, taken, at, travelled)
  }

  fix
}

// The turn that a reading may not have shown yet. There's none if it outlasts a turn, since then
// the ship turns about this sensor, or it's frozen. But the ship may go on to turn about another
// point, so the end of such a run keeps its slack, unless the next is like it.
fn Column.lag(self, rows: [Row], nth: Int, row: Int) -> Int {
  claim if @describes(rows) and @runs[nth].first <= row {
    may_be_lag(result, rows, @sensor, @runs[nth], row)
  }

  run = @runs[nth]
  is_ending = rows[run.last].time - rows[row].time < longest_lag(@pace)
  is_current = @outlasts_turn[nth] and (not is_ending or (@outlasts_turn.get(nth + 1) else true))
  if is_current { 0 } else { @turn_since_taken(rows, run, row) }
}

// Whether the sensor must have read the same at two headings that are well apart.
fn Column.outlasts(self, rows: [Row], run: Run) -> Bool {
  if run.is_old(rows, @pace) { return false }
  enough = telling_turn + @turn_since_taken(rows, run, run.first)
  for row in run.first..=run.last {
    spare = turn(rows[run.first], rows[row]) - enough
    if spare < 0 or rows[row].readings[@sensor] is none { continue }
    if spare >= @turn_since_taken(rows, run, row) { return true }
  }

  false
}

// The most that the ship can have turned between taking a run's reading and giving it in this row.
fn Column.turn_since_taken(self, rows: [Row], run: Run, row: Int) -> Int {
  claim if @describes(rows) and 0 <= run.first <= row {
    may_be_lag(result, rows, @sensor, run, row)
  }

  if row == run.first and row > 0 { return @missed_turn(rows, row) }
  earliest = rows[row].time - longest_lag(@pace)
  from = rows.partition_point(each => each.time <= earliest)
  first = max(from, run.first)
  since = widest_turn(rows, first, row, row) + @widest_missed_turn(rows, first, row)
  prove if @describes(rows) and 0 <= run.first <= row {
    is_recent_turn(since, rows, @sensor, run, row)
  }

  if run.first > 0 or from > 0 { since } else { since + @turn_before_log(rows) }
}

// A first reading may be older than the log. The ship is taken to have turned as it goes on to.
fn Column.turn_before_log(self, rows: [Row]) -> Int {
  claim if @describes(rows) { is_early_turn(result, rows, @sensor) }

  until = rows.partition_point(each => each.time < rows[0].time + @pace)
  widest_turn(rows, 0, until - 1, 0) + @widest_missed_turn(rows, 1, min(until, rows.size - 1))
}

// The widest missed turn of any row from `first` to `last`.
fn Column.widest_missed_turn(self, rows: [Row], first: Int, last: Int) -> Int {
  claim if @describes(rows) {
    result == 0 or any row in first..=last { may_be_missed(result, rows, @sensor, row) }
  }

  var widest = 0
  for row in first..last + 1 { widest = max(widest, @missed_turn(rows, row)) }
  widest
}

// How long before this row its reading may have been taken. No healthy sensor's is older than the
// longest pause, however many rows are missing.
fn Column.missed_time(self, rows: [Row], row: Int) -> Int {
  claim if @describes(rows) { result == missed_time(rows, @sensor, row) }

  if @untimed[row] { min(rows[row].time - rows[row - 1].time, longest_pause) } else { 0 }
}

// How far the ship may have turned in that time. It may have gone right round, or out and back, so
// it may also have turned as it does on either side of the missing rows.
fn Column.missed_turn(self, rows: [Row], row: Int) -> Int {
  claim if @describes(rows) { may_be_missed(result, rows, @sensor, row) }

  if not @untimed[row] { return 0 }
  (before, length) = (row - 1, @missed_time(rows, row))
  var from = max(before - 1, 0), until = min(row + 1, rows.size - 1)
  while from > 0 and not @untimed[from] and rows[before].time - rows[from].time < length {
    invariant if @describes(rows) and from < before {
      rows[before].time - rows[from + 1].time < length
    }

    from -= 1
  }

  while @untimed.get(until + 1) == false and rows[until].time - rows[row].time < length {
    invariant if @describes(rows) {
      until < rows.size and (until == row or rows[until - 1].time - rows[row].time < length)
    }

    until += 1
  }

  sides = max(kept_up(rows, before, from, length), kept_up(rows, row, until, length))
  min(max(turn(rows[before], rows[row]), sides), half_turn)
}

// The widest turn from the row `near` in the rows as far as `far`, kept up for this length of time.
fn kept_up(rows: [Row], near: Int, far: Int, length: Int) -> Int {
  claim result == 0 or is_kept_up(result, rows, near, far, length)

  seen = (rows[far].time - rows[near].time).abs()
  if seen == 0 { return 0 }
  widest_turn(rows, min(near, far), max(near, far), near) * length / seen
}

// This goes by the lesser of the last two speeds, so that a jump isn't taken for the ship's travel.
fn Column.travel(self, rows: [Row], nth: Int, at: Int) -> Int {
  claim if @describes(rows) { result == travel(rows, @sensor, @mount, @runs, nth, at) }

  first = @runs[nth].first
  wait = rows[at].time - rows[first].time + @missed_time(rows, first)
  if wait == 0 or nth < 2 { return 0 }
  min(@speed_into(rows, nth), @speed_into(rows, nth - 1)) * wait / second
}

// A ship that's only now setting off has no past speed to go by. It has gone as far as another
// source has moved since this reading was taken, if this sensor's next reading bears that out.
fn Column.seen_travel(self, rows: [Row], nth: Int, taken: Int, at: Int) -> Int {
  claim if @describes(rows) {
    is_seen_travel(result, rows, @sensor, @mount, @runs, nth, taken, at)
  }

  earliest = if taken == @runs[nth].first and @untimed[taken] { taken - 1 } else { taken }
  if at == earliest { return 0 }
  next = @runs.get(nth + 1) else return 0
  from = @mount.to_reference(@runs[nth].reading, rows[taken].heading)
  step = @mount.to_reference(next.reading, rows[next.first].heading).minus(from).length()
  var seen = 0
  for other in @witnesses {
    if seen == step { break }
    before = standing_reading(rows, other, earliest) else continue
    now = standing_reading(rows, other, at) else continue
    seen = max(seen, min(step, now.minus(before).length()))
  }

  seen
}

// A sensor's latest reading, unless it has been silent for too long.
fn standing_reading(rows: [Row], sensor: Int, at: Int) -> Point? {
  claim if result is some(reading) { is_latest_reading(rows, sensor, reading, at) }

  for row in reverse 0..=at {
    if rows[at].time - rows[row].time > longest_hold { break }
    if rows[row].readings[sensor] is some(reading) { return reading }
  }

  none
}

// How fast the reference point moved from the run before to this one, in millimetres a second.
fn Column.speed_into(self, rows: [Row], nth: Int) -> Int {
  claim if @describes(rows) { result == speed(rows, @mount, @runs[nth - 1], @runs[nth]) }

  (before, after) = (@runs[nth - 1], @runs[nth])
  from = @mount.to_reference(before.reading, rows[before.first].heading)
  to = @mount.to_reference(after.reading, rows[after.first].heading)
  to.minus(from).length() * second / (rows[after.first].time - rows[before.first].time)
}

fn turn(from: Row, to: Row) -> Int { turn_size(from.heading, to.heading) }

// The widest turn between the row `to` and any from `first` to `last`.
fn widest_turn(rows: [Row], first: Int, last: Int, to: Int) -> Int {
  require 0 <= first, last < rows.size, 0 <= to < rows.size
  claim result >= 0
  claim result == 0 or any row in first..=last { result == turn(rows[row], rows[to]) }

  var widest = 0
  for row in first..last + 1 { widest = max(widest, turn(rows[row], rows[to])) }
  widest
}

// The farthest that a point moves in a turn, if it's this far from the pivot.
fn swing(radius: Int, angle: Int) -> Int { (radius * angle).ceil_div(radian) }
