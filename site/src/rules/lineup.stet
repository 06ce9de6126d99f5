// Puts all of a log's sensors on one grid, by lining up those that have their own origins.
import ./charting { chart_center, charted }
import ./earth { Coordinates }
import ./geometry { Point }
import ./last_reading { voting_with }
import ./log { Log, Row, Sensor, has_own_origin, is_well_formed }
import ./placed { Placed }
import ./rounding { Precision, precision }
import ./shift { shift_for }
import ./track { track }
import ./vote { Fix, Margin, agree }

// `beside` is the number of the minute's rows in which the sensor votes beside an anchor.
pub type Refusal = never_beside | anchors_differ | disagrees(agreeing: Int, beside: Int)

pub type Lining = anchor | shifted(Point) | refused(Refusal)

// `log` is what the vote gets. In it, a sensor that's refused has no readings. If any readings were
// in degrees, its metres are from `center`.
pub data Lineup {
  log: Log,
  linings: List<Lining>,
  precisions: List<Precision>,
  center: Coordinates?,
} where linings.size == log.sensors.size

pub fn line_up(recorded: Log, tolerance: Margin) -> Lineup {
  claim result.log.sensors == recorded.sensors and result.log.left_out == recorded.left_out
  claim result.log.minute == recorded.minute and result.log.rows.size == recorded.rows.size
  claim every at, row in result.log.rows { row.time == recorded.rows[at].time }
  claim every i, lining in result.linings { (lining == :anchor) == is_anchor(recorded.sensors, i) }

  // A log that's all on one grid goes to the vote just as it was recorded.
  claim if every sensor in recorded.sensors { sensor.frame == :shared_grid } {
    identical(result.log, recorded)
  }

  // In any other, a sensor in metres is moved by what its lining says, and by nothing else.
  claim every at, row in result.log.rows {
    every i, lining in result.linings {
      if is_well_formed(recorded) and (recorded.sensors[i].frame != :degrees or lining != :anchor) {
        is_lined(row.readings[i], recorded.rows[at].readings[i], lining, grid_zero(recorded))
      }
    }
  }

  center = chart_center(recorded)
  log = if center is some(place) { charted(recorded, place) } else { recorded }
  linings = linings_for(log, tolerance)
  precisions = List.filled_by(linings.size, sensor => if linings[sensor] is :refused(_) {
    Precision.unknown
  } else {
    precision(log, sensor, center)
  })

  zero = grid_zero(recorded)
  if zero == Point {} and linings.all(it => it == :anchor) {
    return Lineup { log, linings, precisions, center }
  }

  rows = log.rows.map(row => Row { ..row, readings: on_grid(row.readings, linings, zero) })
  Lineup { log: Log { ..log, rows }, linings, precisions, center }
}

pub fn Lineup.is_refused(self, sensor: Int) -> Bool { @linings[sensor] is :refused(_) }

// Whether the trusted minute is of any use.
pub fn Lineup.needs_minute(self) -> Bool { @linings.any(it => it != :anchor) }

pub fn anchors_of(sensors: [Sensor]) -> List<Int> {
  claim every i in 0..sensors.size { result.has(i) == is_anchor(sensors, i) }

  found = List.filled_by(sensors.size, i => i).filter(i => not has_own_origin(sensors, i))
  if found.is_empty() { [0] } else { found }
}

// The vote's averages are rounded toward zero. So if even the anchor has its own origin, the grid
// starts at its first reading, or moving that origin could change a size by a millimetre.
fn grid_zero(log: Log) -> Point {
  claim result == Point {} or every sensor in log.sensors { sensor.frame == :own_origin }

  if log.sensors.any(sensor => sensor.frame != :own_origin) { return Point {} }
  log.rows.first_where(row => row.readings[0] is not none)?.readings[0] else Point {}
}

fn on_grid(readings: [Point?], linings: [Lining], zero: Point) -> List<Point?> {
  List.filled_by(readings.size, sensor => match linings[sensor] {
    :anchor => readings[sensor]?.minus(zero)
    :shifted(step) => readings[sensor]?.plus(step).minus(zero)
    :refused(_) => none
  })
}

fn linings_for(log: Log, tolerance: Margin) -> List<Lining> {
  claim result.size == log.sensors.size
  claim every i, lining in result { (lining == :anchor) == is_anchor(log.sensors, i) }

  (count, anchors, minute) = (log.sensors.size, anchors_of(log.sensors), log.minute_rows())
  if anchors.size == count { return List.filled(count, :anchor) }
  tracks = List.filled_by(count, sensor => track(log, sensor))
  shifts: List<Point?> = List.filled_by(count, sensor => if anchors.has(sensor) {
    Point {}
  } else {
    shift_for(log, tracks, sensor, anchors, minute)
  })

  moved =
    List.filled_by(count, sensor => tracks[sensor].map(it => moved_by(try it, try shifts[sensor])))
  votes = minute.map(
    at => List.filled_by(count, sensor => voting_with(log.rows, moved, sensor, at, tolerance)?.fix)
  )
  List.filled_by(count, sensor => {
    if anchors.has(sensor) { return :anchor }
    shift = shifts[sensor] else return :refused(:never_beside)
    if refusal(votes, sensor, anchors, tolerance) is some(why) {
      :refused(why)
    } else {
      :shifted(shift)
    }
  })
}

fn moved_by(placed: Placed, step: Point) -> Placed? {
  Placed { ..placed, fix: Fix { ..placed.fix, position: placed.fix.position.plus(step) } }
}

// `votes` has each sensor's shifted fix, for each row of the minute.
fn refusal(votes: [List<Fix?>], sensor: Int, anchors: [Int], tolerance: Margin) -> Refusal? {
  spec counted = votes.filter(row => is_beside(row, sensor, anchors))
  claim (result is none)
    == (counted.size > 0
      and 10 * counted.count(row => are_agreed(row, anchors + [sensor], tolerance))
        >= 9 * counted.size)

  beside = votes.filter(row => row[sensor] is not none and anchors.any(i => row[i] is not none))
  prove beside == counted
  if beside.is_empty() { return :never_beside }
  agreeing = beside.count(row => all_agree(row, anchors + [sensor], tolerance))
  if is_nine_in_ten(agreeing, beside.size) { return none }
  if is_nine_in_ten(beside.count(row => all_agree(row, anchors, tolerance)), beside.size) {
    :disagrees(agreeing, beside.size)
  } else {
    :anchors_differ
  }
}

fn is_nine_in_ten(part: Int, whole: Int) -> Bool { 10 * part >= 9 * whole }

fn all_agree(row: [Fix?], sensors: [Int], tolerance: Margin) -> Bool {
  claim result == are_agreed(row, sensors, tolerance)

  fixes = sensors.filter_map(sensor => row[sensor])
  fixes.all(a => fixes.all(b => agree(a, b, tolerance)))
}

// The rest of this file is the rules as README.md gives them, for the claims above.

spec fn is_anchor(sensors: [Sensor], i: Int) -> Bool {
  if any sensor in sensors { sensor.frame == :degrees } { return sensors.get(i)?.frame == :degrees }
  if every sensor in sensors { sensor.frame == :own_origin } { return i == 0 }
  sensors.get(i)?.frame == :shared_grid
}

spec fn is_lined(lined: Point?, recorded: Point?, lining: Lining, zero: Point) -> Bool {
  if lining is :refused(_) { return lined is none }
  from = recorded else return lined is none
  step = if lining is :shifted(it) { it } else { Point {} }
  lined is some(to)
    and to.north == from.north + step.north - zero.north
    and to.east == from.east + step.east - zero.east
}

spec fn is_beside(row: [Fix?], sensor: Int, anchors: [Int]) -> Bool {
  row.get(sensor) is some(some(_)) and any i in anchors { row.get(i) is some(some(_)) }
}

spec fn are_agreed(row: [Fix?], sensors: [Int], tolerance: Margin) -> Bool {
  every i in sensors {
    every j in sensors {
      if row.get(i) is some(some(a)) and row.get(j) is some(some(b)) { agree(a, b, tolerance) }
    }
  }
}
