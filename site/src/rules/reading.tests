import ./helpers { findings_in, report_on }
import ./incidents { Incident }
import ./recorded { complaint, metres_header, offer_for, three_bad_rows, three_lines }
import ./simulator { simulate }
import ./writing { write_log }

const top = "sensor, A, wire, 1, 2\ntime, heading, A north, A east\n"

test "columns are found by name, and sensors share a source by its name" {
  found = read_log("""
    # The ship's "own" log
    sensor, GPS 1, Satellite, 26.5, -4, Sky
    sensor, Wire, wire, -29, 0
    sensor, GPS 2, satellite, 18, 5, sky

    Time,Heading,wind,gps 1 east,GPS 1 north,Wire north,Wire east,GPS 2 north,GPS 2 east
    0,360,12,2,1,,,NaN,NaN
    1.5,-10,13,2,1,3.004,-4,5,6,
    """)
  expect found.sensors.map(it => it.source) == [0, 1, 0]
  expect found.sensors[0] == Sensor {
    name: "GPS 1",
    kind: :satellite,
    mount: Mount { forward: 26_500, starboard: -4000 },
    source: 0,
  }

  expect found.rows[0]
    == Row { time: 0, heading: 0.0, readings: [Point { north: 1000, east: 2000 }, none, none] }
  expect found.rows[1].time == 1500 and found.rows[1].heading == 350.0
  expect found.rows[1].readings[1] == Point { north: 3004, east: -4000 }
}

test "rows may come from a spreadsheet, with tabs or semicolons and decimal commas" {
  for separator in ["\t", ";"] {
    rows =
      "time|heading|A north|A east\r\n0,5|10,5|1,25|2\r\n1|11|1|2\r\n|||".replace("|", separator)
    expect read_log("\u{feff}sensor, A, wire, 1, 2\r\n{rows}").rows[0]
      == Row { time: 500, heading: 10.5, readings: [Point { north: 1250, east: 2000 }] }
  }
}

fn times(cells: [Str]) -> List<Int> {
  read_log(top + cells.map(cell => "{cell},0,1,2").join("\n")).rows.map(row => row.time)
}

expect times(["23:59:59", "00:00:00.5", "00:00:02"]) == [day - 1000, day + 500, day + 2000]
expect times(["1970-01-02 00:00:01", "1970-01-02T01:00:02+01:00"]) == [day + 1000, day + 2000]

test "a mistake is given with its line" {
  expect complaint(" \n# nothing") == "1: There's nothing to read yet."
  expect complaint("hello").starts_with("1: After the sensor lines comes a header")
  expect complaint("sensor, A, wire, 1, 2").starts_with("1: After the sensor lines comes a header")
  expect complaint("time, heading, A north, A east").starts_with("1: Above the header")
  expect complaint("sensor, B, laser, 1, 2\n{top}").starts_with("1: A sensor's kind is")
  expect complaint("sensor, B, wire, 1\n{top}").starts_with("1: A sensor line has")
  expect complaint("sensor, B, wire, 501, 0\n{top}")
    == "1: 501 is too large for a distance forward."
  expect complaint("sensor, a, wire, 1, 2\n{top}") == "2: There's already a sensor called “A”."
  expect complaint("sensor, B, wire, 1, 2\n{top}")
    == "3: The header needs a column called “B north”."
  expect complaint("{top.trim()}, B north")
    == "2: The column “B north” has no sensor line to say where it's mounted."
  expect complaint("{top.trim()}, a east") == "2: The header has two columns called “A east”."
  expect complaint("{top}0,0,1,2") == "2: The header needs at least two rows of readings below it."
  expect complaint("{top}0,0,1") == "3: This row has 3 cells, and the header has 4."
  expect complaint("{top}0,0,1,2,5") == "3: This row has 5 cells, and the header has 4."
  expect complaint("{top}0,,1,2") == "3: Cell 2 is blank, and should be a heading."
  expect complaint("{top}0,0,1,") == "3: Cell 4 is blank, and should be a position east."
  expect complaint("{top}0,0,inf,2") == "3: “inf” should be a number, for a position north."
  expect complaint("{top}0,0,1e30,2") == "3: 1e30 is too large for a position north."
  expect complaint("{top}noon,0,1,2").starts_with("3: “noon” isn't a time.")
  expect complaint("{top}5,0,1,2\n\n5,0,1,2")
    == "5: This row's time isn't later than the one before it."
  expect complaint("{top}0,\"0,1,2").starts_with("3: This line can't be split into cells")
}

test "a ninth sensor is refused" {
  lines = List.filled_by(9, i => "sensor, S{i}, other, 0, 0\n").join("")
  expect complaint("{lines}time, heading") == "9: A log can have up to 8 sensors."
}

test "a log that's written reads back the same" {
  simulated = simulate(incidents.plan(each(Incident.bad_night, Incident.turn)))
  expect read_log(write_log(simulated)) == simulated
  odd = read_log(
    "sensor;Fore, \u{e9};other;1;2\ntime;heading;Fore, \u{e9} north;Fore, \u{e9} east\n1790000000.25;1;2;3\n1790000001;1;;"
  )
  expect read_log(write_log(odd)) == odd
}

type Cell = blank | small(i8) | huge | lowest | word(Text)

fn Cell.text(self) -> Text {
  match self {
    :blank => ""
    :small(number) => "{number}"
    :huge => "100000000"
    :lowest => "-100000000"
    :word(word) => word
  }
}

test "whatever is pasted is refused or explained, with no panic" (
  rows: List<(u8, u8, Cell, Cell, Cell)>,
) {
  var text = "sensor,A,wire,500,-500\nsensor,B,wire,0,0\nsensor,C,wire,9,9\n"
  text.add("time,heading,A north,A east,B north,B east,C north,C east")
  var now = 0.0
  for (wait, heading, a, b, c) in rows {
    now += 0.001 + F64(wait).powi(4)
    text.add("\n{now},{heading},{[a, a, b, b, c, c].map(cell => cell.text()).join(",")}")
  }

  found = read_log(text) catch _ { return }
  expect findings_in(found).all(it => it.rows.last < found.rows.size)
}

test "a sensor that's already outvoted can jump right across the grid" {
  rows = "0,0,0,0,0,0,9,0\n1,0,0,0,0,0,9,0\n2,0,0,0,0,0,1e8,0\n3,0,0,0,0,0,1e8,5e6"
  sensors = "sensor,A,wire,0,0\nsensor,B,wire,0,0\nsensor,C,wire,0,0"
  found = read_log("{sensors}\ntime,heading,A north,A east,B north,B east,C north,C east\n{rows}")
  expect findings_in(found).map(it => it.rows.first) == [0, 2]
}

type SourceName = unnamed | sky | capital_sky | sea

test "two sensors share a source just when their lines name the same one" (
  first: SourceName,
  others: List<SourceName>,
) {
  names = ([first] + others[..min(others.size, 7)]).map(it => ["", "sky", "Sky", "sea"][Int(it)])
  var text = "", header = "time,heading", cells = ""
  for i, name in names {
    text.add("sensor,S{i},other,0,0,{name}\n")
    header.add(",S{i} north,S{i} east")
    cells.add(",0,0")
  }

  sensors = read_log("{text}{header}\n0,0{cells}\n1,0{cells}").sensors
  for a in 0..names.size {
    for b in 0..a {
      expect (sensors[a].source == sensors[b].source)
        == (names[a] != "" and names[a].equals_no_case_ascii(names[b]))
    }
  }
}

test "a sensor line with too many cells is refused, and not read in part" {
  expect complaint("sensor, B, wire, 26,5, -4,2, Sky\n{top}")
    .starts_with("1: This sensor line has 8 cells")
}

test "a stray cell at the end of any sensor line or row is refused, and a blank one isn't" (
  stray: i8?,
) {
  var lines: List<Text> = [
    "sensor,A,wire,1,2,Sky",
    "sensor,B,wire,3,4,",
    "time,heading,A north,A east,B north,B east",
    "0,0,1,2,3,4",
    "1,0,1,2,,",
  ]
  at = each(0, 1, 3, 4)
  lines[at].add(stray.map(number => ",{number}") else ",")
  expect (complaint(lines.join("\n")) == "none") == (stray is none)
}

test "rows that are swapped across midnight are refused, as they are at any other time" {
  expect complaint("{top}23:59:58,0,1,2\n00:00:00,0,1,2\n23:59:59,0,1,2")
    == "5: This row's time isn't later than the one before it."
}

type Seconds = Int where -3600 <= it <= 3600

test "a clock's step of up to an hour is read as just that, or refused if it isn't forward" (
  from_midnight: Seconds,
  step: Seconds,
) {
  cells = [from_midnight, from_midnight + step].map(seconds => units.clock(seconds * 1000))
  if step > 0 {
    expect times([cells[0], cells[1]]) is [first, next] and next - first == step * 1000
  } else {
    expect times([cells[0], cells[1]]) fails Mistake { line: 4, .. }
  }
}

expect times(["00:30:00", "23:00:00"]) == [1_800_000, day - 3_600_000]

test "bad rows refuse a log, with an offer whose report and download both say what was left out" {
  text = three_bad_rows("{three_lines}\n{metres_header}", "1, 2, 1, 2, 1, 2")
  expect complaint(text) == "25: Cell 2 is blank, and should be a heading."
  offer = offer_for(text) else panic("there should be an offer")
  expect offer.bad_rows == 3 and offer.log.rows.size == 178
  expect report_on(offer.log) == ["No faults found.", "3 rows were left out, the first at line 25."]
  expect read_log(write_log(offer.log)) == offer.log

  again = offer_for("{write_log(offer.log)}junk")
  expect again?.bad_rows == 1 and again?.log.left_out == LeftOut { count: 4, first_line: 25 }
}

test "there's no offer if under two rows would remain, or for a mistake above the rows" {
  expect offer_for("{top}0,0,1,2\n1,,1,2") is none
  expect offer_for("{top}0,0,1,2\n1,,1,2\n2,0,1,2")?.bad_rows == 1
  for line in ["sensor, B, laser, 0, 0", "left out, 3", "left out, 3, x", "hello"] {
    text = "{line}\n{top}0,0,1,2\n1,,1,2\n2,0,1,2"
    expect offer_for(text) is none and complaint(text).starts_with("1: ")
  }
}

test "a bad first row doesn't decide whether the log has dates" {
  rows = "5;;1;2\n2027-01-09 10:00:00;0;1;2\n2027-01-09 10:00:01;0;1;2"
  expect offer_for("sensor;A;wire;0;0\ntime;heading;A north;A east\n{rows}")?.log.has_dates == true
}

type Flaw = sound | comment | no_heading | cut_short | open_quote | prose

test "just the bad rows are left out, and each time is compared with the last row kept" (
  rows: List<(u8, Flaw)>,
) {
  var text = "sensor;A;wire;0;0\ntime;heading;A north;A east"
  var kept = List<Int>(), bad = List<Int>()
  for i, (at, flaw) in rows {
    text.add(match flaw {
      :sound => "\n{at};0,5;1;2"
      :comment => "\n# {at}"
      :no_heading => "\n{at};;1;2"
      :cut_short => "\n{at};0"
      :open_quote => "\n{at};\"0;1;2"
      :prose => "\nNo fix, trying again"
    })

    if flaw == :sound and Int(at) * 1000 > (kept.last() else -1) {
      kept.push(Int(at) * 1000)
    } else if flaw != :comment {
      bad.push(i + 3)
    }
  }

  if kept.size < 2 {
    expect offer_for(text) is none
    return
  }

  log = if bad.is_empty() { read_log(text) } else { offer_for(text)?.log else panic("no offer") }
  expect log.rows.map(row => row.time) == kept
  expect log.left_out == bad.first().map(first_line => LeftOut { count: bad.size, first_line })
}

test "a missing line makes a blank of its own sensor's readings with that number in both cells" {
  found = read_log("""
    missing, b, -9999
    sensor, A, wire, 0, 0
    sensor, B, wire, 0, 0
    missing, B, 1e30
    time, heading, A north, A east, B north, B east
    0, 0, -9999, -9999, -9999.0, -9999
    1, 0, 0, 0, -9999, 0
    2, 0, 0, 0, 1e30, 1e30
    """)
  expect found.rows.map(row => row.readings[1]) == [none, Point { north: -9_999_000 }, none]
  expect found.rows.all(row => row.readings[0] is not none)
}

test "a missing line is refused unless it has just a sensor and a number" {
  expect complaint("missing, B, -9999\n{top}") == "1: There's no sensor called “B”."
  expect complaint("missing, A, none\n{top}").starts_with("1: “none” should be a number")
  for line in ["missing", "missing, A", "missing, A, -9999,5"] {
    expect complaint("{line}\n{top}").starts_with("1: This line should have 3 cells")
  }
}

test "an origin line marks its sensor, and is refused unless it has just a sensor's name" {
  found = read_log("origin, sonar\n{three_lines}\n{metres_header}\n0,0,,,,,,\n1,0,,,,,,")
  expect found.sensors.map(it => it.frame == :own_origin) == [false, true, false]
  expect read_log(write_log(found)) == found
  expect complaint("origin, B\n{top}") == "1: There's no sensor called “B”."
  for line in ["origin", "origin, A, 80, -40"] {
    expect complaint("{line}\n{top}").starts_with("1: This line should have 2 cells")
  }
}

test "the trusted minute reads back the same, however the log gives its times" {
  (first, last) = each(
    ("0", "9.25"),
    ("00:10:00", "23:00:00.5"),
    ("23:59:59", "00:00:01"),
    ("0", "200000"),
    ("2027-01-09T23:59:59", "2027-01-11T00:00:01"),
  )
  found = read_log("minute, {last}\n{top}{first},0,1,2\n{last},0,1,2")
  expect found.minute == found.rows[1].time and read_log(write_log(found)) == found
}

test "a minute that isn't in the log is refused, and so is a second one" {
  for cell in ["4", "7", "00:00:04", "noon"] {
    expect complaint("minute, {cell}\n{top}5,0,1,2\n6,0,1,2")
      == "1: “{cell}” isn't a time in this log."
  }

  expect complaint("minute, 5\nminute, 6\n{top}5,0,1,2\n6,0,1,2")
    == "2: There's already a “minute” line."
}

const in_degrees = "sensor; A; satellite; 0; 0\ntime; heading; A latitude; A longitude\n"

fn place(cells: Str) -> (F64, F64)? {
  found = read_log("{in_degrees}0;0;{cells}\n1;0;;")
  expect read_log(write_log(found)) == found
  found.rows[0].coordinates[0].map(
    it => (earth.in_degrees(it.latitude), earth.in_degrees(it.longitude))
  )
}

test "degrees are signed, or have minutes and a letter, and 0, 0 is a blank" {
  for cells in ["58.5001;1.9", "58,5001;+1,9", "5830.006N;00154.000E", "5830,006 n;154e"] {
    expect place(cells) == (58.5001, 1.9)
  }

  expect place("1630.000S;17959.994W") == (-16.5, -179.9999)
  expect place("-90;180") == (-90.0, 180.0) and place("0;0.0000001") == (0.0, 0.0000001)
  for cells in ["0;0", "-0.0;0.000", "0000.000N;00000.000W", "NaN;nan"] {
    expect place(cells) is none
  }
}

test "an impossible latitude or longitude makes a bad row" {
  for cells in [
    "91;1", "5861.000N;1", "5860N;1", "9000.001S;1", "5830.000E;1", "-5830.000N;1", "58.5N;1",
    "58e2N;1", "5830.0.0N;1", "N;1", ";1", "1;-180.1", "1;18000.1E", "1;00154.000N", "1;",
  ] {
    expect offer_for("{in_degrees}0;0;1;1\n1;0;{cells}\n2;0;1;1")?.log.left_out
      == LeftOut { count: 1, first_line: 4 }
  }

  expect complaint("{in_degrees}0;0;91;1")
    == "3: “91” isn't a latitude. Write signed degrees up to 90, or degrees and minutes as in 5830.006N."
}

type Latitude = Int where -90 * degree <= it <= 90 * degree
type Longitude = Int where -180 * degree <= it <= 180 * degree

test "any place is written so that it reads back the same" (
  latitude: Latitude,
  longitude: Longitude,
) {
  var found = read_log("{in_degrees}0;0;1;1\n1;0;;")
  if latitude != 0 {
    found.rows[0].coordinates = [Coordinates { latitude, longitude }]
  }

  expect read_log(write_log(found)) == found
}

test "a sensor with north and east ignores its degrees, and one without needs both" {
  both = read_log("{top.trim()}, A latitude, A longitude, B latitude\n0,0,1,2,91,x,\n1,0,1,2,,,")
  expect both == read_log("{top}0,0,1,2\n1,0,1,2")
  expect complaint("sensor, A, wire, 0, 0\ntime, heading, A latitude")
    == "2: The header needs a column called “A longitude”."
  expect read_log("origin; A\nmissing; A; 999\n{in_degrees}0;0;999;999\n1;0;;")
    == read_log("{in_degrees}0;0;;\n1;0;;")
}
