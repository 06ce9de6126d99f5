import ./geometry { Point }
import ./helpers { log_of, north, sensors_on, tolerance }
import ./lineup { line_up }
import ./replay { replay }

// What's said of each row, when readings never change but for a jump, and the bow yaws.
fn verdicts(yaw: F64, jump: F64) -> List<Text> {
  sensors = sensors_on([0, 1, 2])
  log = log_of(
    sensors,
    90,
    at => yaw * (F64(at) / 3.0).sin(),
    (i, at) => if i == 2 and at >= 30 { north(jump) } else { Point {} },
  )
  lined = line_up(log, tolerance)
  replay(log, tolerance).map(instant => verdict(instant, lined, tolerance).1)
}

test "sensors that only agree by their slack aren't said to be within the tolerance" {
  expect verdicts(1.5, 6.0)[29] == "No two sensors disagree by more than 3.0 m."
  expect verdicts(1.5, 6.0)[89]
    == "Readings are up to 6.0 m apart, but some may be out of date by enough to explain that."
}

type Tenths = Int where 0 <= it <= 100

test "they're said to be within the tolerance just when they are" (yaw: Tenths, jump: Tenths) {
  for at, said in verdicts(F64(yaw) / 10.0, F64(jump) / 10.0) {
    expect said.starts_with("No two sensors disagree") == (at < 30 or jump <= 30)
  }
}
