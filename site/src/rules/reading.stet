// Reads a pasted log. It has a line for each sensor, then a header, and then a row for each
// instant. The other lines that may come above the header are in README.md.
//
//     sensor, GPS, satellite, 26, -4, A
//     time, heading, GPS north, GPS east
//     02:10:00, 335, 6512421.8, 431185.4
import csv
import time
import unicode
import ./earth { Coordinates, degree }
import ./geometry { Mount, Point, farthest_place, metres, millimetres }
import ./log { Kind, LeftOut, Log, Row, Sensor, is_in_order, is_well_formed, second }
import ./units { day }
import ./vote { most_sensors }

// Lines count from 1.
pub data Mistake { line: Int, message: Text, offer: Offer? = none }

// The log that could be opened, if its bad rows were left out.
pub type Offer { pub readonly bad_rows: Int, pub readonly log: Log }
  claim is_well_formed(@log) and 1 <= @bad_rows <= (@log.left_out?.count else 0)

// These are in metres. No grid is wider.
pub const farthest_mount = metres(farthest_place)
const farthest_reading = 100_000_000.0

const latest_second = 1e11
const longest_step_back = 60 * 60 * second

const no_header = "After the sensor lines comes a header, which begins “time, heading”."

// A comment has no cells.
data Line { number: Int, cells: List<Text>, separator: csv.Separator }

// `source` is the name that the log gives it, which is empty if it has one to itself.
data Declared { sensor: Sensor, source: Text }

// Where a sensor's two cells are in a row. A number in `missing` stands for no reading.
data Columns { north: Int, east: Int, is_degrees: Bool, missing: List<F64> = [] }

table Angle | limit: F64 | plus: Str | minus: Str | example: Str {
  latitude  | 90.0       | "N"       | "S"        | "5830.006N"
  longitude | 180.0      | "E"       | "W"        | "00154.000E"
}

// What could be read below the header, and what's wrong with each of the other rows.
data Body { rows: List<Row> = [], bad: List<Mistake> = [], has_dates: Bool = false }

pub fn read_log(text: Str) -> Log {
  claim if succeeds { is_well_formed(result) }

  texts = (text.strip_prefix("\u{feff}") else text).lines()
  (above, header) = read_top(texts)
  var sensors = read_sensors(lines_of(above, "sensor"), header)
  for line in lines_of(above, "origin") {
    line.check_size(2, "origin, Sonar")
    sensors[line.named_sensor(sensors)].frame = :own_origin
  }

  earlier = read_left_out(above)
  var columns = find_columns(header, sensors)
  for i, it in columns {
    if it.is_degrees { sensors[i].frame = :degrees }
  }

  for line in lines_of(above, "missing") {
    line.check_size(3, "missing, Wire, -9999")
    number = line.number_at(2, "a missing reading", F64.max_value())
    columns[line.named_sensor(sensors)].missing.push(number)
  }

  body = read_body(texts, header, columns)
  if body.rows.size < 2 {
    fail body.bad.first()
      else header.mistake("The header needs at least two rows of readings below it.")
  }

  minute = read_minute(above, body.rows)
  log = Log { sensors, rows: body.rows, has_dates: body.has_dates, left_out: earlier, minute }
  first = body.bad.first() else return log
  left_out = LeftOut {
    count: body.bad.size + (earlier?.count else 0),
    first_line: earlier?.first_line else first.line,
  }

  fail Mistake { ..first, offer: Offer { bad_rows: body.bad.size, log: Log { ..log, left_out } } }
}

// The lines above the header, and the header.
fn read_top(texts: [Str]) -> (List<Line>, Line) {
  var above = List<Line>(), separator: csv.Separator = ','
  for i, text in texts {
    line = split_line(i + 1, text, separator)
    separator = line.separator
    if line.is_blank() { continue }
    if line.word(0) == "time" and line.word(1) == "heading" { return (above, line) }
    if line.word(0) is not "sensor" | "origin" | "missing" | "minute" | "left out" {
      fail line.mistake(no_header)
    }

    above.push(line)
  }

  fail above.last()?.mistake(no_header)
    else Mistake { line: 1, message: "There's nothing to read yet." }
}

fn lines_of(lines: [Line], word: Str) -> List<Line> { lines.filter(line => line.word(0) == word) }

// A bad row has no say in how the next is split, or in how late it has to be.
fn read_body(texts: [Str], header: Line, columns: [Columns]) -> Body {
  claim is_in_order(result.rows)
  claim every row in result.rows { row.readings.size == columns.size }

  var body = Body {}, separator = header.separator
  for i in header.number..texts.size {
    _ = {
      line = split_line(i + 1, texts[i], separator)
      if not line.is_blank() {
        body.rows.push(read_row(line, header, columns, body.rows.last()?.time))
        if body.rows.size == 1 { body.has_dates = read_timestamp(line.cells[0]) is not none }
      }

      separator = line.separator
    } catch mistake {
      body.bad.push(mistake)
    }
  }

  body
}

// A log that was downloaded after its bad rows were left out still says so.
fn read_left_out(above: [Line]) -> LeftOut? {
  line = try only_line(above, "left out")
  line.check_size(3, "left out, 3, 25")
  [count, first_line] = line.cells[1..3].filter_map(cell => u32.of(try cell.parse_digits(10)))
    else fail line.mistake("This line should give a number of rows, and the first one's line.")
  if count == 0 { none } else { LeftOut { count, first_line } }
}

// A clock time is the first such time in the log.
fn read_minute(above: [Line], rows: [Row]) -> Int? {
  line = try only_line(above, "minute")
  line.check_size(2, "minute, 02:10:00")
  (first, last) = (rows[0].time, rows[rows.size - 1].time)
  start = read_clock(line.cells[1]).map(of_day => first + (of_day - first).floor_mod(day))
    else read_time(line.cells[1], none)
  if start is some(it) and first <= it <= last { return it }
  fail line.mistake("“{line.cells[1]}” isn't a time in this log.")
}

fn only_line(above: [Line], word: Str) -> Line? {
  lines = lines_of(above, word)
  if lines.get(1) is some(again) { fail again.mistake("There's already a “{word}” line.") }
  lines.first()
}

fn Line.named_sensor(self, sensors: [Sensor]) -> Int {
  sensors.find_where(sensor => unicode.name_key(sensor.name) == @word(1))
    else fail @mistake("There's no sensor called “{@cells[1]}”.")
}

fn Line.check_size(self, size: Int, example: Str) {
  if not @has_size(size) {
    fail @mistake("This line should have {size} cells, as in “{example}”.")
  }
}

// Blank cells at the end don't count.
fn Line.has_size(self, size: Int) -> Bool {
  @cells.size >= size and @cells[size..].all(cell => cell == "")
}

fn Line.is_blank(self) -> Bool { @has_size(0) }

fn Line.word(self, at: Int) -> Text { unicode.name_key(@cells.get(at) else "") }

fn Line.mistake(self, message: Str) -> Mistake { Mistake { line: @number, message } }

// The first line decides whether cells are parted by commas, semicolons or tabs. A sensor line or
// the header may decide again, since the rows are often pasted from elsewhere.
fn split_line(number: Int, text: Str, so_far: csv.Separator) -> Line {
  if text.is_blank() or text.trim().starts_with("#") {
    return Line { number, cells: [], separator: so_far }
  }

  separator = if text.trim()[0].is_digit() { so_far } else { first_separator(text) else so_far }
  rows = csv.rows(text, separator) catch e {
    fail Mistake {
      line: number,
      message: "This line can't be split into cells: {e.kind.message()}.",
    }
  }

  Line { number, cells: rows.flat_map(row => row.map(cell => Text(cell.trim()))), separator }
}

fn first_separator(line: Str) -> csv.Separator? {
  csv.Separator.of(try line.bytes.first_where(byte => byte is ',' | ';' | '\t'))
}

fn read_sensors(lines: [Line], header: Line) -> List<Sensor> {
  if lines.is_empty() {
    fail header.mistake(
      "Above the header, give each sensor's mounting place, as in “sensor, GPS, satellite, 26, -4”."
    )
  }

  var declared = List<Declared>(), source_count = 0
  for line in lines {
    if declared.size == most_sensors {
      fail line.mistake("A log can have up to {most_sensors} sensors.")
    }

    var sensor = read_sensor(line)
    if declared.any(other => unicode.name_key(other.sensor.name) == line.word(1)) {
      fail line.mistake("There's already a sensor called “{sensor.name}”.")
    }

    source = line.word(5)
    partner = declared.first_where(other => source != "" and other.source == source)
    sensor.source = partner?.sensor.source else source_count
    if partner is none { source_count += 1 }
    declared.push(Declared { sensor, source })
  }

  declared.map(each => each.sensor)
}

fn read_sensor(line: Line) -> Sensor {
  if line.cells.size < 5 or line.word(1) == "" {
    fail line.mistake("A sensor line has a name, a kind, and the metres forward and to starboard.")
  }

  if line.cells[min(6, line.cells.size)..].any(cell => cell != "") {
    fail line.mistake(
      "This sensor line has {line.cells.size} cells, and can have six. Write decimals with a point."
    )
  }

  kind = Kind.from_name(line.word(2))
    else fail line.mistake("A sensor's kind is satellite, acoustic, wire or other.")
  mount = Mount {
    forward: millimetres(line.number_at(3, "a distance forward", farthest_mount)),
    starboard: millimetres(line.number_at(4, "a distance to starboard", farthest_mount)),
  }

  Sensor { name: line.cells[1], kind, mount, source: 0 }
}

// Each sensor's two columns. Other columns are ignored, unless one looks like a reading
// from a sensor with no mounting place, since leaving that out would change the vote.
fn find_columns(header: Line, sensors: [Sensor]) -> List<Columns> {
  claim if succeeds { result.size == sensors.size }

  columns = sensors.map(sensor => header.columns_of(sensor.name))
  for at, title in header.cells {
    if header.word(at).ends_with(" north") and not columns.any(it => it.north == at) {
      fail header.mistake("The column “{title}” has no sensor line to say where it's mounted.")
    }
  }

  columns
}

// A sensor that has both kinds is read in metres.
fn Line.columns_of(self, name: Str) -> Columns {
  is_degrees = not (@has_column("{name} north") or @has_column("{name} east"))
    and (@has_column("{name} latitude") or @has_column("{name} longitude"))
  (north, east) = if is_degrees { ("latitude", "longitude") } else { ("north", "east") }
  Columns { north: @column("{name} {north}"), east: @column("{name} {east}"), is_degrees }
}

fn Line.has_column(self, title: Str) -> Bool {
  @cells.any(cell => unicode.name_key(cell) == unicode.name_key(title))
}

fn Line.column(self, title: Str) -> Int {
  key = unicode.name_key(title)
  if @cells.count(cell => unicode.name_key(cell) == key) > 1 {
    fail @mistake("The header has two columns called “{title}”.")
  }

  @cells.find_where(cell => unicode.name_key(cell) == key)
    else fail @mistake("The header needs a column called “{title}”.")
}

fn read_row(line: Line, header: Line, columns: [Columns], previous: Int?) -> Row {
  claim if succeeds {
    result.time > (previous else -1) and result.readings.size == columns.size
  }

  if not line.has_size(header.cells.size) {
    fail line.mistake(
      "This row has {line.cells.size} cells, and the header has {header.cells.size}."
    )
  }

  when = read_time(line.cells[0], previous) else fail line.mistake(
    "“{line.cells[0]}” isn't a time. Write seconds, or a time such as 02:10:00."
  )
  if when <= (previous else -1) {
    fail line.mistake("This row's time isn't later than the one before it.")
  }

  heading = line.number_at(1, "a heading", 360.0).floor_mod(360.0)
  readings = columns.map(it => line.reading(it))
  if not columns.any(it => it.is_degrees) { return Row { time: when, heading, readings } }
  Row { time: when, heading, readings, coordinates: columns.map(it => line.coordinates(it)) }
}

fn Line.reading(self, columns: Columns) -> Point? {
  if columns.is_degrees or @is_missing(columns) { return none }
  Point.from_metres(
    @number_at(columns.north, "a position north", farthest_reading),
    @number_at(columns.east, "a position east", farthest_reading),
  )
}

// A receiver that has lost its fix gives 0, 0.
fn Line.coordinates(self, columns: Columns) -> Coordinates? {
  if not columns.is_degrees or @is_missing(columns) { return none }
  latitude = @angle_at(columns.north, :latitude)
  longitude = @angle_at(columns.east, :longitude)
  if latitude == 0 and longitude == 0 { none } else { Coordinates { latitude, longitude } }
}

fn Line.angle_at(self, at: Int, angle: Angle) -> Int {
  cell = @cells[at]
  if cell == "" {
    fail @mistake("Cell {at + 1} is blank, and should be a {angle.name}.")
  }

  degrees = read_number(cell) else read_with_letter(cell, angle)
  if degrees is some(it) and it.abs() <= angle.limit {
    return (it * F64(degree)).round().to_int_clamped()
  }

  fail @mistake(
    "“{cell}” isn't a {angle.name}. Write signed degrees up to {angle.limit}, or degrees and minutes as in {angle.example}."
  )
}

// It takes a digit of degrees before the two of minutes, or 58.5N would pass for 58.5 minutes.
fn read_with_letter(cell: Str, angle: Angle) -> F64? {
  upper = cell.upper_ascii().replace(",", ".")
  digits = try (upper.strip_suffix(angle.plus) else upper.strip_suffix(angle.minus))?.trim()
  whole = digits.cut('.').0
  if whole.size < 3 or not digits.bytes.all(byte => byte is '0'..='9' | '.') { return none }
  degrees = try whole[..whole.size - 2].parse_digits(10)
  minutes = try read_number(digits[whole.size - 2..])
  if minutes >= 60.0 { return none }
  (F64(degrees) + minutes / 60.0) * if upper.ends_with(angle.minus) { -1.0 } else { 1.0 }
}

fn Line.is_missing(self, columns: Columns) -> Bool {
  both = [columns.north, columns.east]
  both.all(at => @cells[at].lower_ascii() is "" | "nan")
    or columns.missing.any(number => both.all(at => read_number(@cells[at]) == number))
}

fn Line.number_at(self, at: Int, what: Str, limit: F64) -> F64 {
  cell = @cells[at]
  if cell == "" {
    fail @mistake("Cell {at + 1} is blank, and should be {what}.")
  }

  number = read_number(cell) else fail @mistake("“{cell}” should be a number, for {what}.")
  if number.abs() > limit { fail @mistake("{cell} is too large for {what}.") }
  number
}

// A comma inside a cell is a decimal mark.
fn read_number(cell: Str) -> F64? {
  number = try cell.replace(",", ".").to_float()
  if number.is_finite() { number } else { none }
}

fn read_time(cell: Str, previous: Int?) -> Int? {
  if read_number(cell) is some(seconds) {
    return if 0.0 <= seconds <= latest_second { (seconds * 1000.0).round().to_int() } else { none }
  }

  if read_timestamp(cell) is some(moment) { return moment.ms() }
  of_day = try read_clock(cell)
  before = previous else return of_day

  // A clock that seems to go back by more than half a day has passed midnight. One that seems to
  // go on by nearly a whole day has gone back over it.
  today = before - before % day + of_day
  if today >= before + day - longest_step_back { return today - day }
  if today < before - day / 2 { today + day } else { today }
}

fn read_timestamp(cell: Str) -> Moment? {
  stamp = cell.replace(" ", "T")
  time.parse(stamp) else time.parse("{stamp}Z")
}

fn read_clock(cell: Str) -> Int? {
  [hours_text, minutes_text, seconds_text] = cell.split(':').list() else return none
  (hours, minutes) = (try hours_text.parse_digits(10), try minutes_text.parse_digits(10))
  seconds = try read_number(seconds_text)
  if hours > 23 or minutes > 59 or not (0.0 <= seconds < 60.0) { return none }
  (hours * 60 + minutes) * 60 * second + (seconds * 1000.0).round().to_int_clamped()
}
