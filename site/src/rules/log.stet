// A log, as it was recorded or simulated. Times are in milliseconds.
import ./earth { Coordinates }
import ./geometry { Mount, Point }
import ./vote { Source, most_sensors }

pub const second = 1000
pub const trusted_time = 60 * second

pub table Kind | label: Str {
  satellite    | "Satellite"
  acoustic     | "Acoustic"
  wire         | "Wire"
  other        | "Other"
}

// What a sensor's readings are measured from.
pub type Frame = shared_grid | own_origin | degrees

pub data Sensor {
  name: Text,
  kind: Kind,
  mount: Mount,
  source: Source,
  frame: Frame = :shared_grid,
}

// There's a reading for each sensor, which is where the sensor itself was, or none for a blank. In
// a log with a sensor in degrees, `coordinates` has an item for each sensor too, and that sensor's
// `readings` are blank until the log is charted.
pub data Row {
  time: Int,
  heading: F64,
  readings: List<Point?>,
  coordinates: List<Coordinates?> = [],
}

// The bad rows that a log was opened without. `first_line` is in the text that had them.
pub data LeftOut { count: Int, first_line: Int }

// The rows are in order of time, and no two have the same time. If it `has_dates`, its times count
// from the start of 1970 in UTC. `minute` is when the trusted minute starts, if that has been
// chosen.
pub data Log {
  sensors: List<Sensor>,
  rows: List<Row>,
  has_dates: Bool = false,
  left_out: LeftOut? = none,
  minute: Int? = none,
} where 1 <= sensors.size <= most_sensors and rows.size >= 2

pub fn has_degrees(sensors: [Sensor]) -> Bool { sensors.any(it => it.frame == :degrees) }

// Beside a sensor in degrees, every sensor in metres has one.
pub fn has_own_origin(sensors: [Sensor], sensor: Int) -> Bool {
  frame = sensors[sensor].frame
  frame == :own_origin or (frame == :shared_grid and has_degrees(sensors))
}

pub fn Log.minute_start(self) -> Int { @minute else @rows[0].time }

pub fn Log.minute_rows(self) -> List<Int> {
  start = @minute_start()
  List.filled_by(@rows.size, at => at).filter(at => start <= @rows[at].time < start + trusted_time)
}

pub fn waits_between(times: [Int]) -> List<Int> {
  List.filled_by(max(0, times.size - 1), i => times[i + 1] - times[i])
}

// The claims about slack take the order for granted, and a row that's too short would panic.
pub spec fn is_well_formed(log: Log) -> Bool {
  is_in_order(log.rows) and every row in log.rows { row.readings.size == log.sensors.size }
}

pub spec fn is_in_order(rows: [Row]) -> Bool {
  every later in 0..rows.size {
    every earlier in 0..later { rows[earlier].time < rows[later].time }
  }
}

pub fn source_letter(source: Source) -> Text { "{Char('A' + u8(source))}" }
