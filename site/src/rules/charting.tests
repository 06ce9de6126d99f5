// Whole logs in degrees, from their text to their report.
import ./helpers { labels, north, report_on, tolerance }
import ./lineup { line_up }
import ./reading { read_log }
import ./recorded { degrees_header, offer_for, text_of, three_bad_rows, three_lines }
import ./writing { write_log }
import ./replay

const top = "{three_lines}\n{degrees_header}"
const here = "58.5, 1.9"

// Sonar and Wire are steady.
fn with_gps(gps: fn(Int) -> Text) -> Log {
  read_log(text_of(top, at => "0, {gps(at)}, 80, -40, 5, 12"))
}

// Each finding's line in the report. A downloaded copy has to give the very same report.
fn entries(log: Log) -> List<Text> {
  lines = report_on(log)
  expect report_on(read_log(write_log(log))) == lines
  lines.filter(line => line.starts_with("00:"))
}

test "sensors in metres are lined up with one in degrees, and the report says so" {
  expect report_on(with_gps(_ => here)) == [
    "No faults found.",
    "Sonar and Wire were lined up in the minute from 00:00:00, against GPS. An error already present then can't be seen.",
    "Sonar is shifted -80 m north and 40 m east.",
    "Wire is shifted -5 m north and -12 m east.",
    "The anchors' metres are from latitude 58.5 and longitude 1.9.",
  ]
}

test "a jump in degrees has its true size and direction" {
  (before, after, size, way) = each(
    ("58.5, 1.9", "58.5001, 1.9", "11.1 m", "north"),
    ("5830.000N, 00154.000E", "5830.006N, 00154.000E", "11.1 m", "north"),
    ("58.5, 1.9", "58.5, 1.9002", "11.7 m", "east"),
    ("-16.5, 179.9999", "-16.5, -179.9999", "21.4 m", "east"),
  )
  log = with_gps(at => if at < 100 { before } else { after })
  expect entries(log) == ["00:01:40  GPS: Jumped, {size}, for 1 min 19 s"]
  expect report_on(log).any(line => line.starts_with("It stepped {size} {way},"))
}

test "a wild first reading is a fault of its own, and changes no other" {
  log = with_gps(at => if at == 0 { "10, 10" } else if at < 100 { here } else { "58.5, 1.9002" })
  expect labels(log) == ["GPS Strayed 0-0", "GPS Jumped 100-179"]
  expect report_on(log).any(line => line.starts_with("It stepped 11.7 m east,"))
}

test "nor does one that's wild for most of the log" {
  log = with_gps(at => if at >= 80 {
    "10, 10"
  } else if 62 <= at < 65 {
    "58.5, 1.9002"
  } else {
    here
  })

  expect entries(log)[0] == "00:01:02  GPS: Jumped, 11.7 m, for 3 s"
}

test "a sensor that's wrong for a third of the minute is lined up in another" {
  log = read_log(text_of(top, at => "0, {here}, {if at >= 20 { 88 } else { 80 }}, -40, 5, 12"))
  expect entries(log) == ["00:00:00  Sonar: Not lined up, for 2 min 59 s"]
  expect entries(Log { ..log, minute: 60_000 }) == ["00:00:00  Sonar: Strayed, 8.0 m, for 20 s"]
}

test "so is one that starts late, and then it's only silent" {
  log = read_log(text_of(top, at => "0, {here}, 80, -40, {if at >= 90 { "5, 12" } else { "," }}"))
  expect entries(log) == ["00:00:00  Wire: Not lined up, for 2 min 59 s"]
  expect entries(Log { ..log, minute: 90_000 }) == ["00:00:00  Wire: Silent, for 1 min 30 s"]
}

fn with_partner(from: Int) -> Log {
  lines = three_lines.replace("satellite, 0, 0", "satellite, 0, 0, Sky")
  read_log(
    text_of(
      "{lines}\nsensor, GPS 2, satellite, 0, 0, Sky\n{degrees_header}, GPS 2 latitude, GPS 2 longitude",
      at => "0, {here}, 80, -40, 5, 12, {if at >= from { "58.5001, 1.9" } else { here }}",
    )
  )
}

test "receivers that disagree in the minute line nobody up, and later one is outvoted" {
  expect entries(with_partner(0)) == [
    "00:00:00  Sonar: Not lined up, for 2 min 59 s",
    "00:00:00  Wire: Not lined up, for 2 min 59 s",
    "00:00:00  GPS and GPS 2: Undecided, 11.1 m, for 2 min 59 s",
  ]
  expect report_on(with_partner(0))[0] == "No sensor is blamed, and 3 stretches can't be decided."
  expect entries(with_partner(100)) == ["00:01:40  GPS 2: Jumped, 11.1 m, for 1 min 19 s"]
}

test "a slow sensor is lined up in a turn about the GPS" {
  sensors =
    "sensor, GPS, satellite, 30, 0\nsensor, Sonar, acoustic, -30, 0\nsensor, Wire, wire, 0, 10"
  text = text_of("{sensors}\n{degrees_header}", at => {
    (now, then) = (F64(at).to_radians(), F64(at - at % 10).to_radians())
    cells = [
      80.0 - 60.0 * then.cos(),
      -40.0 - 60.0 * then.sin(),
      5.0 - 30.0 * now.cos() - 10.0 * now.sin(),
      12.0 - 30.0 * now.sin() + 10.0 * now.cos(),
    ]
    "{at}, {here}, {cells.map(it => it.to_fixed(3)).join(", ")}"
  })

  expect text.contains("\n30, 30, 58.5, 1.9, 28.038, -70.000, -25.981, 5.660\n")
  expect line_up(read_log(text), tolerance).linings
    == [:anchor, :shifted(Point.from_metres(-80.0, 40.0)), :shifted(Point.from_metres(-5.0, -12.0))]
  expect entries(read_log(text)) == []
}

test "a lost fix is a silence" {
  expect entries(with_gps(at => if 100 <= at < 130 { "0, 0" } else { here }))
    == ["00:01:40  GPS: Silent, for 30 s"]
  text = text_of(
    "missing, Wire, -9999\n{top}",
    at => "0, {here}, 80, -40, {if 100 <= at < 130 { "-9999, -9999" } else { "5, 12" }}",
  )
  expect entries(read_log(text)) == ["00:01:40  Wire: Silent, for 30 s"]
}

test "leaving rows out finds nothing, unless it makes a gap" {
  few = offer_for(three_bad_rows(top, "{here}, 80, -40, 5, 12"))?.log else panic("no offer")
  expect entries(few) == [] and report_on(few).has("3 rows were left out, the first at line 25.")
  text = text_of(top, at => "{if 100 <= at < 130 { "" } else { "0" }}, {here}, 80, -40, 5, 12")
  many = offer_for(text) else panic("no offer")
  expect many.bad_rows == 30 and entries(many.log) == ["00:01:40  No rows, for 30 s"]
}

test "a ship that has steamed 300 km east still has its sensors' arms along true north" {
  // At 60° north, 50 m is 0.000448785° of latitude.
  text = text_of(
    "sensor, A, satellite, 50, 0\nsensor, B, satellite, -50, 0\ntime, heading, A latitude, A longitude, B latitude, B longitude",
    at => {
      longitude = max(0.0, F64(at - 125) / 10.0)
      "0, 60.000448785, {longitude}, 59.999551215, {longitude}"
    },
  )
  instants = replay.replay(line_up(read_log(text), tolerance).log, tolerance)

  // That's 0.1% of the 100 m between them. Going by the chart's north would give 8 m.
  expect instants.all(it => it.spread() <= 100)
}

// The receiver never leaves its one reading, while the other two go this many metres north.
fn beside_still_gps(north: fn(Int) -> F64) -> Log {
  read_log(text_of(top, at => {
    "0, 58.50000, 1.90000, {(80.0 + north(at)).to_fixed(3)}, -40, {(5.0 + north(at)).to_fixed(3)}, 12"
  }))
}

test "a receiver at five decimals isn't suspected while the ship sways by less than its step" {
  expect entries(beside_still_gps(at => 0.3 * (F64(at) / 11.0).sin())) == []
}

test "it still is once the ship has gone farther" {
  expect labels(beside_still_gps(at => 0.05 * F64(at.clamp(60, 110) - 60)))
    == ["GPS May have frozen 0-179"]
}
