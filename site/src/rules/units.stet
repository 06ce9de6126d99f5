// Times, lengths and directions, as a person reads them.
import ./geometry { Point, metres }
import ./log { second }

pub const day = 24 * 60 * 60 * second

// A time of day, which has a fraction only if it needs one.
pub fn clock(time: Int) -> Text {
  seconds = time.floor_mod(day) / second
  whole =
    "{(seconds / 3600).zero_pad(2)}:{(seconds / 60 % 60).zero_pad(2)}:{(seconds % 60).zero_pad(2)}"
  match time.floor_mod(second) {
    0 => whole
    fraction if fraction % 100 == 0 => "{whole}.{fraction / 100}"
    fraction => "{whole}.{fraction.zero_pad(3)}"
  }
}

// From a second up, a length of time is given in whole seconds.
pub fn rounded_period(length: Int) -> Int {
  if length < second { length } else { (length + second / 2) / second * second }
}

pub fn period(length: Int) -> Text {
  if length < second { return "{F64(length) / 1000.0} s" }
  seconds = rounded_period(length) / second
  if seconds < 60 { return "{seconds} s" }
  if seconds >= 3600 { return "{seconds / 3600} h {seconds / 60 % 60} min" }
  if seconds % 60 == 0 { "{seconds / 60} min" } else { "{seconds / 60} min {seconds % 60} s" }
}

pub fn distance(length: Int) -> Text { "{metres(length).to_fixed(1)} m" }

pub fn degrees(heading: F64) -> Text {
  "{heading.round().to_int_clamped().floor_mod(360).zero_pad(3)}°"
}

const compass_points: List<Text> = [
  "north", "north-east", "east", "south-east", "south", "south-west", "west", "north-west",
]

pub fn direction(step: Point) -> Text {
  compass_points[(step.bearing() / 45.0).round().to_int_clamped(0, 8) % 8]
}

pub fn listed(names: [Text]) -> Text {
  if names.size < 2 { return names.join("") }
  "{names[..names.size - 1].join(", ")} and {names[names.size - 1]}"
}

expect clock(7_805_000) == "02:10:05"
  and clock(day + 1500) == "00:00:01.5"
  and clock(20) == "00:00:00.020"

expect [250, 59_400, 59_500, 83_000, 3_720_000].map(period)
  == ["0.25 s", "59 s", "1 min", "1 min 23 s", "1 h 2 min"]

expect distance(7049) == "7.0 m" and degrees(359.7) == "000°" and degrees(42.0) == "042°"

expect direction(Point { north: 9, east: -1 }) == "north"
  and direction(Point { north: -5, east: 5 }) == "south-east"

expect listed(["a"]) == "a" and listed(["a", "b", "c"]) == "a, b and c"
