// Reads a pasted log. It has a line for each sensor, then a header, and then a row for each
// instant.
//
//     sensor, GPS, satellite, 26, -4, A
//     time, heading, GPS north, GPS east
//     02:10:00, 335, 6512421.8, 431185.4
import csv
import time
import unicode
import ./geometry { Mount, Point, farthest_place, metres, millimetres }
import ./log { Kind, Log, Row, Sensor, is_well_formed, second }
import ./units { day }
import ./vote { most_sensors }

// Lines count from 1.
pub data Mistake { line: Int, message: Text }

// These are in metres. No grid is wider.
pub const farthest_mount = metres(farthest_place)
const farthest_reading = 100_000_000.0

const latest_second = 1e11
const longest_step_back = 60 * 60 * second

// A line that isn't blank or a comment.
data Line { number: Int, cells: List<Text> }

// `source` is the name that the log gives it, which is empty if it has one to itself.
data Declared { sensor: Sensor, source: Text }

pub fn read_log(text: Str) -> Log {
  claim if succeeds { is_well_formed(result) }

  lines = split_lines(text)
  if lines.is_empty() {
    fail Mistake { line: 1, message: "There's nothing to read yet." }
  }

  header_at = lines.find_where(line => line.word(0) != "sensor") else lines.size
  header = lines.get(header_at) else lines[lines.size - 1]
  if header.word(0) != "time" or header.word(1) != "heading" {
    fail header.mistake("After the sensor lines comes a header, which begins “time, heading”.")
  }

  sensors = read_sensors(lines[..header_at], header)
  columns = find_columns(header, sensors)
  var rows = List<Row>()
  for line in lines[header_at + 1..] {
    if line.cells.size < header.cells.size
        or line.cells[header.cells.size..].any(cell => cell != "") {
      fail line.mistake(
        "This row has {line.cells.size} cells, and the header has {header.cells.size}."
      )
    }

    rows.push(read_row(line, columns, rows.last()?.time))
  }

  if rows.size < 2 {
    fail header.mistake("The header needs at least two rows of readings below it.")
  }

  Log { sensors, rows, has_dates: read_timestamp(lines[header_at + 1].cells[0]) is not none }
}

fn Line.word(self, at: Int) -> Text { unicode.name_key(@cells.get(at) else "") }

fn Line.mistake(self, message: Str) -> Mistake { Mistake { line: @number, message } }

// The first line decides whether cells are parted by commas, semicolons or tabs. A sensor line or
// the header may decide again, since the rows are often pasted from elsewhere.
fn split_lines(text: Str) -> List<Line> {
  var lines = List<Line>(), separator: csv.Separator = ','
  for i, line in (text.strip_prefix("\u{feff}") else text).lines() {
    if line.is_blank() or line.trim().starts_with("#") { continue }
    if not line.trim()[0].is_digit() { separator = first_separator(line) else separator }
    rows = csv.rows(line, separator) catch e {
      fail Mistake {
        line: i + 1,
        message: "This line can't be split into cells: {e.kind.message()}.",
      }
    }

    cells = rows.flat_map(row => row.map(cell => Text(cell.trim())))
    if cells.any(cell => cell != "") { lines.push(Line { number: i + 1, cells }) }
  }

  lines
}

fn first_separator(line: Str) -> csv.Separator? {
  csv.Separator.of(try line.bytes.first_where(byte => byte is ',' | ';' | '\t'))
}

fn read_sensors(lines: [Line], header: Line) -> List<Sensor> {
  if lines.is_empty() {
    fail header.mistake(
      "Above the header, give each sensor's mounting place, as in “sensor, GPS, satellite, 26, -4”."
    )
  }

  var declared = List<Declared>(), source_count = 0
  for line in lines {
    if declared.size == most_sensors {
      fail line.mistake("A log can have up to {most_sensors} sensors.")
    }

    var sensor = read_sensor(line)
    if declared.any(other => unicode.name_key(other.sensor.name) == line.word(1)) {
      fail line.mistake("There's already a sensor called “{sensor.name}”.")
    }

    source = line.word(5)
    partner = declared.first_where(other => source != "" and other.source == source)
    sensor.source = partner?.sensor.source else source_count
    if partner is none { source_count += 1 }
    declared.push(Declared { sensor, source })
  }

  declared.map(each => each.sensor)
}

fn read_sensor(line: Line) -> Sensor {
  if line.cells.size < 5 or line.word(1) == "" {
    fail line.mistake("A sensor line has a name, a kind, and the metres forward and to starboard.")
  }

  if line.cells[min(6, line.cells.size)..].any(cell => cell != "") {
    fail line.mistake(
      "This sensor line has {line.cells.size} cells, and can have six. Write decimals with a point."
    )
  }

  kind = Kind.from_name(line.word(2))
    else fail line.mistake("A sensor's kind is satellite, acoustic, wire or other.")
  mount = Mount {
    forward: millimetres(line.number_at(3, "a distance forward", farthest_mount)),
    starboard: millimetres(line.number_at(4, "a distance to starboard", farthest_mount)),
  }

  Sensor { name: line.cells[1], kind, mount, source: 0 }
}

// Each sensor's north and east columns. Other columns are ignored, unless one looks like a reading
// from a sensor with no mounting place, since leaving that out would change the vote.
fn find_columns(header: Line, sensors: [Sensor]) -> List<(Int, Int)> {
  claim if succeeds { result.size == sensors.size }

  columns = sensors.map(
    sensor => (header.column("{sensor.name} north"), header.column("{sensor.name} east"))
  )
  for at, title in header.cells {
    if header.word(at).ends_with(" north") and not columns.any(((north, _)) => north == at) {
      fail header.mistake("The column “{title}” has no sensor line to say where it's mounted.")
    }
  }

  columns
}

fn Line.column(self, title: Str) -> Int {
  key = unicode.name_key(title)
  if @cells.count(cell => unicode.name_key(cell) == key) > 1 {
    fail @mistake("The header has two columns called “{title}”.")
  }

  @cells.find_where(cell => unicode.name_key(cell) == key)
    else fail @mistake("The header needs a column called “{title}”.")
}

fn read_row(line: Line, columns: [(Int, Int)], previous: Int?) -> Row {
  claim if succeeds {
    result.time > (previous else -1) and result.readings.size == columns.size
  }

  when = read_time(line.cells[0], previous) else fail line.mistake(
    "“{line.cells[0]}” isn't a time. Write seconds, or a time such as 02:10:00."
  )
  if when <= (previous else -1) {
    fail line.mistake("This row's time isn't later than the one before it.")
  }

  heading = line.number_at(1, "a heading", 360.0).floor_mod(360.0)
  Row { time: when, heading, readings: columns.map(((north, east)) => line.reading(north, east)) }
}

fn Line.reading(self, north: Int, east: Int) -> Point? {
  if [north, east].all(at => @cells[at].lower_ascii() is "" | "nan") { return none }
  Point.from_metres(
    @number_at(north, "a position north", farthest_reading),
    @number_at(east, "a position east", farthest_reading),
  )
}

fn Line.number_at(self, at: Int, what: Str, limit: F64) -> F64 {
  cell = @cells[at]
  if cell == "" {
    fail @mistake("Cell {at + 1} is blank, and should be {what}.")
  }

  number = read_number(cell) else fail @mistake("“{cell}” should be a number, for {what}.")
  if number.abs() > limit { fail @mistake("{cell} is too large for {what}.") }
  number
}

// A comma inside a cell is a decimal mark.
fn read_number(cell: Str) -> F64? {
  number = try cell.replace(",", ".").to_float()
  if number.is_finite() { number } else { none }
}

fn read_time(cell: Str, previous: Int?) -> Int? {
  if read_number(cell) is some(seconds) {
    return if 0.0 <= seconds <= latest_second { (seconds * 1000.0).round().to_int() } else { none }
  }

  if read_timestamp(cell) is some(moment) { return moment.ms() }
  of_day = try read_clock(cell)
  before = previous else return of_day

  // A clock that seems to go back by more than half a day has passed midnight. One that seems to
  // go on by nearly a whole day has gone back over it.
  today = before - before % day + of_day
  if today >= before + day - longest_step_back { return today - day }
  if today < before - day / 2 { today + day } else { today }
}

fn read_timestamp(cell: Str) -> Moment? {
  stamp = cell.replace(" ", "T")
  time.parse(stamp) else time.parse("{stamp}Z")
}

fn read_clock(cell: Str) -> Int? {
  [hours_text, minutes_text, seconds_text] = cell.split(':').list() else return none
  (hours, minutes) = (try hours_text.parse_digits(10), try minutes_text.parse_digits(10))
  seconds = try read_number(seconds_text)
  if hours > 23 or minutes > 59 or not (0.0 <= seconds < 60.0) { return none }
  (hours * 60 + minutes) * 60 * second + (seconds * 1000.0).round().to_int_clamped()
}
