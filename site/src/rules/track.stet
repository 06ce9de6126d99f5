// Moves one sensor's readings to the reference point, for every row of a log.
//
// A slow sensor's column has blanks or repeats between its readings. Moving an old reading with a
// new heading would make that sensor look wrong in every turn. So a reading keeps the heading that
// it was taken at, and is given slack for how far the ship may have moved since. Slack can also
// hide a fault, so a reading gets none where the log shows that it isn't out of date.
import ./due { has_vote, is_latest, longest_hold, longest_pause, reads, stated_rows }
import ./geometry { Mount, Point, metre, radian, turn_size }
import ./log { Log, Row, is_in_order, second }
import ./placed { Placed }
import ./runs { Run, are_runs, untimed_rows, longest_lag, may_be_untimed, runs, usual_pace }
import ./slack_limit {
  bears_on, fits, is_from_row, is_latest_reading, is_placed, is_seen_travel, is_unlimited,
  is_within_limit, may_be_unseen, reach, speed, travel,
}
import ./vote { Fix, Source, widest_margin }

// The ship may turn about any point this near the reference point, or as far out as any sensor.
const least_reach = 50 * metre

// This is 2 degrees. A reading that outlasts such a turn isn't merely slow to show it.
const telling_turn = 34_906_585
const half_turn = 3_141_592_654

// One sensor's readings, and what's known of them as a whole. `outlasts_turn` has an item for each
// run, and `is_untimed` for each row. `witnesses` are the sensors of the other sources.
data Column {
  sensor: Int,
  source: Source,
  mount: Mount,
  reach: Int,
  pace: Int,
  runs: List<Run>,
  outlasts_turn: List<Bool>,
  is_untimed: List<Bool>,
  witnesses: List<Int>,
}

// The result has an item for each row, which is none where the sensor is silent.
pub fn track(log: Log, sensor: Int) -> List<Placed?> {
  claim result.size == log.rows.size
  claim every at, each in result { is_tracked(each?.fix, log, sensor, at) }

  column = column_of(log, sensor)
  var placed = List<Placed?>()
  for at, stated in stated_rows(log.rows, sensor) {
    each = stated.map(row => column.place(log.rows, row, at))
    prove is_tracked(each?.fix, log, sensor, at) by {
      if stated is some(row) and each is some(it) and is_in_order(log.rows) {
        prove is_latest(log.rows, sensor, row, at)
        prove is_within_limit(it.fix, log, sensor, at)
      }
    }

    placed.push(each)
  }

  placed
}

// A sensor has a fix just when it has a vote. That counts for its own source, and has no more slack
// than the limit.
pub spec fn is_tracked(fix: Fix?, log: Log, sensor: Int, at: Int) -> Bool {
  opaque
  it = fix else return not has_vote(log.rows, sensor, at)
  has_vote(log.rows, sensor, at)
    and log.sensors.get(sensor)?.source == it.source
    and (not is_in_order(log.rows) or is_within_limit(it, log, sensor, at))
}

fn column_of(log: Log, sensor: Int) -> Column {
  claim result.sensor == sensor and result.source == log.sensors[sensor].source
  claim result.mount == log.sensors[sensor].mount and result.reach == reach(log)
  claim result.pace <= 10_000
  claim are_runs(result.runs, log.rows, sensor, log.rows.size)
  claim every at, it in result.is_untimed { not it or may_be_untimed(log.rows, sensor, at) }

  all = runs(log.rows, sensor)
  is_untimed = untimed_rows(log.rows, sensor)
  pace = usual_pace(log.rows, all, is_untimed)
  Column {
    sensor,
    source: log.sensors[sensor].source,
    mount: log.sensors[sensor].mount,
    reach: max(least_reach, log.sensors.map(each => each.mount.length()).max() else 0),
    pace,
    runs: all,
    outlasts_turn: all.map(run => outlasts_turn(log.rows, sensor, run, pace, is_untimed)),
    is_untimed,
    witnesses: List
      .filled_by(log.sensors.size, other => other)
      .filter(other => log.sensors[other].source != log.sensors[sensor].source),
  }
}

spec fn Column.describes(self, rows: [Row]) -> Bool {
  is_in_order(rows)
    and are_runs(@runs, rows, @sensor, rows.size)
    and @pace <= 10_000
    and every at, it in @is_untimed { not it or may_be_untimed(rows, @sensor, at) }
}

// Places the reading of the row `stated`, which stands for the row `at`.
fn Column.place(self, rows: [Row], stated: Int, at: Int) -> Placed {
  claim result.fix.source == @source
  claim if @describes(rows) and reads(rows, @sensor, stated) and stated <= at {
    is_from_row(result.fix, rows, @sensor, @mount, @reach, stated, at)
  }

  nth = @runs.partition_point(run => run.last < stated)
  run = @runs[nth]
  Placed {
    reading: run.reading,
    has_changed: nth > 0,
    first_row: run.first,
    stated_row: stated,
    taken_row: run.taken(rows, @pace, stated),
    fix: @fix(rows, nth, stated, at),
  }
}

// The same, given that the reading is in the nth run.
fn Column.fix(self, rows: [Row], nth: Int, stated: Int, at: Int) -> Fix {
  claim result.source == @source
  claim if @describes(rows) and @runs[nth].first <= stated <= min(at, @runs[nth].last) {
    is_placed(result, rows, @sensor, @mount, @reach, @runs, nth, stated, at)
  }

  run = @runs[nth]
  is_old = run.is_old(rows, @pace)
  taken = run.taken(rows, @pace, stated)
  swung = swing(@reach, turn(rows[taken], rows[at]))
  unseen = @unseen_turn(rows, nth, taken)
  seen = @seen_travel(rows, nth, taken, at)
  travelled = if is_old { max(@travel(rows, nth, at), seen) } else { seen }
  fix = Fix {
    source: @source,
    position: @mount.to_reference(run.reading, rows[taken].heading),
    slack: min(swung + swing(@reach + @mount.length(), unseen) + travelled, widest_margin),
  }

  prove if @describes(rows) and run.first <= stated {
    fits(fix, rows, @sensor, @mount, @reach, run, taken, at, travelled)
  }

  fix
}

// The turn that a reading may not have shown yet. There's none if it outlasts a turn, since then
// the ship turns about this sensor, or it's frozen. But the ship may go on to turn about another
// point, so the end of such a run keeps its slack, unless the next is like it.
fn Column.unseen_turn(self, rows: [Row], nth: Int, row: Int) -> Int {
  claim if @describes(rows) and @runs[nth].first <= row {
    may_be_unseen(result, rows, @runs[nth], row) or is_unlimited(rows, @sensor, @runs[nth], row)
  }

  run = @runs[nth]
  is_ending = rows[run.last].time - rows[row].time < longest_lag(@pace)
  is_current = @outlasts_turn[nth] and (not is_ending or (@outlasts_turn.get(nth + 1) else true))
  if is_current { 0 } else { turn_since_taken(rows, run, row, @pace, @is_untimed) }
}

// Whether the sensor must have read the same at two headings that are well apart.
fn outlasts_turn(rows: [Row], sensor: Int, run: Run, pace: Int, is_untimed: [Bool]) -> Bool {
  if run.is_old(rows, pace) { return false }
  enough = telling_turn + turn_since_taken(rows, run, run.first, pace, is_untimed)
  for row in run.first..=run.last {
    spare = turn(rows[run.first], rows[row]) - enough
    if spare < 0 or rows[row].readings[sensor] is none { continue }
    if spare >= turn_since_taken(rows, run, row, pace, is_untimed) { return true }
  }

  false
}

// The most that the ship can have turned between taking a run's reading and giving it in this row.
fn turn_since_taken(rows: [Row], run: Run, row: Int, pace: Int, is_untimed: [Bool]) -> Int {
  claim if is_in_order(rows) and pace <= 10_000 and 0 <= run.first <= row {
    may_be_unseen(result, rows, run, row)
      or any at, it in is_untimed { it and bears_on(rows, at, run, row) }
  }

  if row == run.first and row > 0 and not is_untimed[row] { return 0 }
  earliest = rows[row].time - longest_lag(pace)
  from = rows.partition_point(each => each.time <= earliest)
  first = max(from, run.first)
  since = widest_turn(rows, first, row, row) + widest_missed_turn(rows, is_untimed, first, row)
  if run.first > 0 or from > 0 { return since }

  // The reading may be older than the log. The ship is taken to have turned as it goes on to.
  until = rows.partition_point(each => each.time < rows[0].time + pace)
  since + widest_turn(rows, 0, until - 1, 0) + widest_missed_turn(rows, is_untimed, 1, until)
}

// The widest turn in any rows that are missing before one of those from `first` to `last`.
fn widest_missed_turn(rows: [Row], is_untimed: [Bool], first: Int, last: Int) -> Int {
  claim result == 0 or any row in first..=last { is_untimed.get(row) == true }

  var widest = 0
  for row in first..last + 1 {
    if is_untimed.get(row) == true { widest = max(widest, missed_turn(rows, is_untimed, row)) }
  }

  widest
}

// How far the ship may have turned in the rows that are missing before this one. It may have gone
// right round, or out and back, so it may also have turned as it does on either side of them.
fn missed_turn(rows: [Row], is_untimed: [Bool], row: Int) -> Int {
  (before, length) = (row - 1, missed_time(rows, row))
  var from = max(before - 1, 0), until = min(row + 1, rows.size - 1)
  while from > 0 and not is_untimed[from] and rows[before].time - rows[from].time < length {
    from -= 1
  }

  while is_untimed.get(until + 1) == false and rows[until].time - rows[row].time < length {
    until += 1
  }

  sides = [(from, before, before), (row, until, row)].filter_map(((first, last, to)) => {
    seen = rows[last].time - rows[first].time
    if seen > 0 { widest_turn(rows, first, last, to) * length / seen } else { none }
  })

  min(max(turn(rows[before], rows[row]), sides.max() else 0), half_turn)
}

// No healthy sensor's reading is older than the longest pause, however many rows are missing.
fn missed_time(rows: [Row], row: Int) -> Int {
  min(rows[row].time - rows[row - 1].time, longest_pause)
}

// This goes by the lesser of the last two speeds, so that a jump isn't taken for the ship's travel.
fn Column.travel(self, rows: [Row], nth: Int, at: Int) -> Int {
  claim if @describes(rows) and @is_untimed.get(@runs[nth].first) == false {
    result == travel(rows, @mount, @runs, nth, at)
  }

  first = @runs[nth].first
  wait = rows[at].time
    - rows[first].time
    + if @is_untimed[first] { missed_time(rows, first) } else { 0 }
  if wait == 0 or nth < 2 { return 0 }
  min(@speed_into(rows, nth), @speed_into(rows, nth - 1)) * wait / second
}

// A ship that's only now setting off has no past speed to go by. It has gone as far as another
// source has moved since this reading was taken, if this sensor's next reading bears that out.
fn Column.seen_travel(self, rows: [Row], nth: Int, taken: Int, at: Int) -> Int {
  claim @is_untimed.get(taken) == true
    or is_seen_travel(result, rows, @mount, @runs, nth, taken, at)

  earliest = if taken == @runs[nth].first and @is_untimed[taken] { taken - 1 } else { taken }
  if at == earliest { return 0 }
  next = @runs.get(nth + 1) else return 0
  from = @mount.to_reference(@runs[nth].reading, rows[taken].heading)
  step = @mount.to_reference(next.reading, rows[next.first].heading).minus(from).length()
  var seen = 0
  for other in @witnesses {
    invariant @is_untimed.get(taken) == true
      or is_seen_travel(seen, rows, @mount, @runs, nth, taken, at)

    if seen == step { break }
    before = standing_reading(rows, other, earliest) else continue
    now = standing_reading(rows, other, at) else continue
    seen = max(seen, min(step, now.minus(before).length()))
  }

  seen
}

// A sensor's latest reading, unless it has been silent for too long.
fn standing_reading(rows: [Row], sensor: Int, at: Int) -> Point? {
  claim if result is some(reading) { is_latest_reading(rows, sensor, reading, at) }

  for row in reverse 0..=at {
    if rows[at].time - rows[row].time > longest_hold { break }
    if rows[row].readings[sensor] is some(reading) { return reading }
  }

  none
}

// How fast the reference point moved from the run before to this one, in millimetres a second.
fn Column.speed_into(self, rows: [Row], nth: Int) -> Int {
  claim if @describes(rows) { result == speed(rows, @mount, @runs[nth - 1], @runs[nth]) }

  (before, after) = (@runs[nth - 1], @runs[nth])
  from = @mount.to_reference(before.reading, rows[before.first].heading)
  to = @mount.to_reference(after.reading, rows[after.first].heading)
  to.minus(from).length() * second / (rows[after.first].time - rows[before.first].time)
}

fn turn(from: Row, to: Row) -> Int { turn_size(from.heading, to.heading) }

// The widest turn between the row `to` and any from `first` to `last`.
fn widest_turn(rows: [Row], first: Int, last: Int, to: Int) -> Int {
  require 0 <= first, last < rows.size, 0 <= to < rows.size
  claim result >= 0
  claim result == 0 or any row in first..=last { result == turn(rows[row], rows[to]) }

  var widest = 0
  for row in first..last + 1 { widest = max(widest, turn(rows[row], rows[to])) }
  widest
}

// The farthest that a point moves in a turn, if it's this far from the pivot.
fn swing(radius: Int, angle: Int) -> Int { (radius * angle).ceil_div(radian) }
