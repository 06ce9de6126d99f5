// Moves one sensor's readings to the reference point, for every row of a log.
//
// A slow sensor's column has blanks or repeats between its readings. Moving an old reading with a
// new heading would make that sensor look wrong in every turn. So a reading keeps the heading that
// it was taken at, and is given slack for how far the ship may have moved since. Slack can also
// hide a fault, so a reading gets none where the log shows that it isn't out of date.
import ./due { has_vote, stated_rows }
import ./geometry { Mount, Point, metre, turn_between }
import ./log { Log, Row, second }
import ./runs { Run, longest_lag, runs, usual_pace }
import ./vote { Fix, Source, widest_margin }

// The ship may turn about any point this near the reference point, or as far out as any sensor.
const least_reach = 50 * metre

// In degrees. A reading that outlasts such a turn isn't merely slow to show it.
const telling_turn = 2.0

// `first_row` is where the sensor began to give this very reading, and `has_changed` says that it
// gave another before.
pub data Placed { reading: Point, first_row: Int, has_changed: Bool, fix: Fix }

// One sensor's readings, and what's known of them as a whole. `outlasts_turn` has an item for each
// run.
data Column {
  source: Source,
  mount: Mount,
  reach: Int,
  pace: Int,
  runs: List<Run>,
  outlasts_turn: List<Bool>,
}

// The result has an item for each row, which is none where the sensor is silent.
pub fn track(log: Log, sensor: Int) -> List<Placed?> {
  claim result.size == log.rows.size
  claim every at, each in result { (each is not none) == has_vote(log.rows, sensor, at) }
  claim every each in result {
    if each is some(it) { it.fix.source == log.sensors[sensor].source }
  }

  (rows, column) = (log.rows[..], column_of(log, sensor))
  stated = stated_rows(rows, sensor)
  List.filled_by(rows.size, at => stated[at].map(row => column.place(rows, row, at)))
}

fn column_of(log: Log, sensor: Int) -> Column {
  all = runs(log.rows, sensor)
  pace = usual_pace(log.rows, all)
  Column {
    source: log.sensors[sensor].source,
    mount: log.sensors[sensor].mount,
    reach: max(least_reach, log.sensors.map(each => each.mount.length()).max() else 0),
    pace,
    runs: all,
    outlasts_turn: all.map(run => outlasts_turn(log.rows, sensor, run, pace)),
  }
}

// Places the reading of the row `stated`, which stands for the row `at`.
fn Column.place(self, rows: [Row], stated: Int, at: Int) -> Placed {
  nth = @runs.partition_point(run => run.last < stated)
  run = @runs[nth]
  is_old = run.is_old(rows, @pace)
  taken = if is_old { run.first } else { stated }
  swung = swing(@reach, turn(rows[taken], rows[at]))
  unseen = swing(@reach + @mount.length(), @unseen_turn(rows, nth, taken))
  travel = if is_old { @travel(rows, nth, rows[at].time - rows[taken].time) } else { 0 }
  fix = Fix {
    source: @source,
    position: @mount.to_reference(run.reading, rows[taken].heading),
    slack: min(swung + unseen + travel, widest_margin),
  }

  Placed { reading: run.reading, first_row: run.first, has_changed: nth > 0, fix }
}

// The turn that a reading may not have shown yet. There's none if it outlasts a turn, since then
// the ship turns about this sensor, or it's frozen. But the ship may go on to turn about another
// point, so the end of such a run keeps the benefit of the doubt, unless the next is like it.
fn Column.unseen_turn(self, rows: [Row], nth: Int, row: Int) -> F64 {
  run = @runs[nth]
  is_ending = rows[run.last].time - rows[row].time < longest_lag(@pace)
  is_current = @outlasts_turn[nth] and (not is_ending or (@outlasts_turn.get(nth + 1) else true))
  if is_current { 0.0 } else { turn_since_taken(rows, run, row, @pace) }
}

// Whether the sensor must have read the same at two headings that are well apart.
fn outlasts_turn(rows: [Row], sensor: Int, run: Run, pace: Int) -> Bool {
  if run.is_old(rows, pace) { return false }
  enough = telling_turn + turn_since_taken(rows, run, run.first, pace)
  for row in run.first..=run.last {
    spare = turn(rows[run.first], rows[row]) - enough
    if spare < 0.0 or rows[row].readings[sensor] is none { continue }
    if spare >= turn_since_taken(rows, run, row, pace) { return true }
  }

  false
}

// The most that the ship can have turned between taking a run's reading and giving it in this row.
fn turn_since_taken(rows: [Row], run: Run, row: Int, pace: Int) -> F64 {
  if row == run.first and row > 0 { return 0.0 }
  earliest = rows[row].time - longest_lag(pace)
  from = rows.partition_point(each => each.time <= earliest)
  since = widest_turn(rows[max(from, run.first)..=row], rows[row])
  if run.first > 0 or from > 0 { return since }

  // The reading may be older than the log. The ship is taken to have turned as it goes on to.
  until = rows.partition_point(each => each.time < rows[0].time + pace)
  since + widest_turn(rows[..until], rows[0])
}

// This goes by the lesser of the last two speeds, so that a jump isn't taken for the ship's travel.
fn Column.travel(self, rows: [Row], nth: Int, wait: Int) -> Int {
  if wait == 0 or nth < 2 { return 0 }
  min(@speed_into(rows, nth), @speed_into(rows, nth - 1)) * wait / second
}

// How fast the reference point moved from the run before to this one, in millimetres a second.
fn Column.speed_into(self, rows: [Row], nth: Int) -> Int {
  (before, after) = (@runs[nth - 1], @runs[nth])
  from = @mount.to_reference(before.reading, rows[before.first].heading)
  to = @mount.to_reference(after.reading, rows[after.first].heading)
  to.minus(from).length() * second / (rows[after.first].time - rows[before.first].time)
}

// In degrees, either way.
fn turn(from: Row, to: Row) -> F64 { turn_between(from.heading, to.heading).abs() }

fn widest_turn(rows: [Row], to: Row) -> F64 { rows.map(row => turn(row, to)).max() else 0.0 }

// The farthest that a point moves in a turn, if it's this far from the pivot.
fn swing(radius: Int, degrees: F64) -> Int {
  (F64(radius) * degrees.to_radians()).ceil().to_int_clamped()
}
