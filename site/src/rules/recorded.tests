// Builds the text of a log as a ship might have recorded it, for the tests of reading one.
import ./reading { Offer, read_log }

pub const three_lines =
  "sensor, GPS, satellite, 0, 0\nsensor, Sonar, acoustic, 0, 0\nsensor, Wire, wire, 0, 0"

pub const metres_header =
  "time, heading, GPS north, GPS east, Sonar north, Sonar east, Wire north, Wire east"

// A row for each second from 0 to 179. `cells` gives all that follows its time.
pub fn text_of(top: Str, cells: fn(Int) -> Text) -> Text {
  "{top}\n{List.filled_by(180, at => "{at}, {cells(at)}").join("\n")}"
}

pub fn complaint(text: Str) -> Text {
  _ = read_log(text) catch mistake { return "{mistake.line}: {mistake.message}" }
  "none"
}

pub fn offer_for(text: Str) -> Offer? {
  _ = read_log(text) catch mistake { return mistake.offer }
  panic("the log should be refused")
}

// The row for 20 has a blank heading, that for 40 is there twice, and the last is cut short.
pub fn three_bad_rows(top: Str, readings: Str) -> Text {
  text_of(top, at => match at {
    20 => ", {readings}"
    40 => "0, {readings}\n40, 0, {readings}"
    179 => "0"
    else => "0, {readings}"
  })
}

pub const degrees_header =
  "time, heading, GPS latitude, GPS longitude, Sonar north, Sonar east, Wire north, Wire east"
