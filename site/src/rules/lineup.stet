// Puts all of a log's sensors on one grid, by lining up those that have their own origins.
import ./charting { chart_center, charted }
import ./earth { Coordinates }
import ./geometry { Point }
import ./last_reading { voting_with }
import ./log { Log, Row, Sensor, has_own_origin }
import ./rounding { Precision, precision }
import ./shift { shift_for }
import ./track { Placed, track }
import ./vote { Fix, Margin, agree }

// `beside` is the number of the minute's rows in which the sensor votes beside an anchor.
pub type Refusal = never_beside | anchors_differ | disagrees(agreeing: Int, beside: Int)

pub type Lining = anchor | shifted(Point) | refused(Refusal)

// `log` is what the vote gets. In it, a sensor that's refused has no readings. If any readings were
// in degrees, its metres are from `center`.
pub data Lineup {
  log: Log,
  linings: List<Lining>,
  precisions: List<Precision>,
  center: Coordinates?,
} where linings.size == log.sensors.size

pub fn line_up(recorded: Log, tolerance: Margin) -> Lineup {
  center = chart_center(recorded)
  log = if center is some(place) { charted(recorded, place) } else { recorded }
  linings = linings_for(log, tolerance)
  precisions = List.filled_by(linings.size, sensor => if linings[sensor] is :refused(_) {
    Precision.unknown
  } else {
    precision(log, sensor, center)
  })

  if linings.all(it => it == :anchor) { return Lineup { log, linings, precisions, center } }
  zero = grid_zero(log)
  rows = log.rows.map(row => Row { ..row, readings: on_grid(row.readings, linings, zero) })
  Lineup { log: Log { ..log, rows }, linings, precisions, center }
}

pub fn Lineup.is_refused(self, sensor: Int) -> Bool { @linings[sensor] is :refused(_) }

// Whether the trusted minute is of any use.
pub fn Lineup.needs_minute(self) -> Bool { @linings.any(it => it != :anchor) }

pub fn anchors_of(sensors: [Sensor]) -> List<Int> {
  found = List.filled_by(sensors.size, i => i).filter(i => not has_own_origin(sensors, i))
  if found.is_empty() { [0] } else { found }
}

// The vote's averages are rounded toward zero. So if even the anchor has its own origin, the grid
// starts at its first reading, or moving that origin could change a size by a millimetre.
fn grid_zero(log: Log) -> Point {
  if log.sensors.any(sensor => sensor.frame != :own_origin) { return Point {} }
  log.rows.first_where(row => row.readings[0] is not none)?.readings[0] else Point {}
}

fn on_grid(readings: [Point?], linings: [Lining], zero: Point) -> List<Point?> {
  List.filled_by(readings.size, sensor => match linings[sensor] {
    :anchor => readings[sensor]?.minus(zero)
    :shifted(step) => readings[sensor]?.plus(step).minus(zero)
    :refused(_) => none
  })
}

fn linings_for(log: Log, tolerance: Margin) -> List<Lining> {
  (count, anchors, minute) = (log.sensors.size, anchors_of(log.sensors), log.minute_rows())
  if anchors.size == count { return List.filled(count, :anchor) }
  tracks = List.filled_by(count, sensor => track(log, sensor))
  shifts: List<Point?> = List.filled_by(count, sensor => if anchors.has(sensor) {
    Point {}
  } else {
    shift_for(log, tracks, sensor, anchors, minute)
  })

  moved =
    List.filled_by(count, sensor => tracks[sensor].map(it => moved_by(try it, try shifts[sensor])))
  votes = minute.map(
    at => List.filled_by(count, sensor => voting_with(log.rows, moved, sensor, at, tolerance)?.fix)
  )
  List.filled_by(count, sensor => {
    if anchors.has(sensor) { return :anchor }
    shift = shifts[sensor] else return :refused(:never_beside)
    if refusal(votes, sensor, anchors, tolerance) is some(why) {
      :refused(why)
    } else {
      :shifted(shift)
    }
  })
}

fn moved_by(placed: Placed, step: Point) -> Placed? {
  Placed { ..placed, fix: Fix { ..placed.fix, position: placed.fix.position.plus(step) } }
}

// `votes` has each sensor's shifted fix, for each row of the minute.
fn refusal(votes: [List<Fix?>], sensor: Int, anchors: [Int], tolerance: Margin) -> Refusal? {
  beside = votes.filter(row => row[sensor] is not none and anchors.any(i => row[i] is not none))
  if beside.is_empty() { return :never_beside }
  agreeing = beside.count(row => all_agree(row, anchors + [sensor], tolerance))
  if is_nine_in_ten(agreeing, beside.size) { return none }
  if is_nine_in_ten(beside.count(row => all_agree(row, anchors, tolerance)), beside.size) {
    :disagrees(agreeing, beside.size)
  } else {
    :anchors_differ
  }
}

fn is_nine_in_ten(part: Int, whole: Int) -> Bool { 10 * part >= 9 * whole }

fn all_agree(row: [Fix?], sensors: [Int], tolerance: Margin) -> Bool {
  fixes = sensors.filter_map(sensor => row[sensor])
  fixes.all(a => fixes.all(b => agree(a, b, tolerance)))
}
