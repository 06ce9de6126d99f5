import ./helpers { log_of, north, report_on, sensors_on }
import ./log { Log }

// The bow swings this far each way, and S1 is `jump` metres out from second 30.
fn yawing(yaw: F64, jump: F64) -> Log {
  log_of(
    sensors_on([0, 1, 2]),
    120,
    at => if at % 2 == 0 { (-yaw).floor_mod(360.0) } else { yaw },
    (i, at) => north(if i == 1 and at >= 30 { jump } else { 0.0 }),
  )
}

fn note(length: Str, widest: Str, when: Str) -> Text {
  "For {length} in all, the sensors agree only by the slack that old readings get. They were up to {widest} apart, first at {when}. A fault could be hidden there."
}

test "sensors that are 6 m apart get a note under the headline, and no finding" {
  expect report_on(yawing(3.0, 6.0))
    == ["No faults found.", note("1 min 29 s", "6.0 m", "00:00:30")]
}

test "without the yaw there's a jump, and no note" {
  expect report_on(yawing(0.0, 6.0))[..2]
    == ["1 fault found.", "00:00:30  S1: Jumped, 6.0 m, for 1 min 29 s"]
}
