// A sensor that repeats its readings may have taken one while the log has no rows.
import ./geometry { Mount }
import ./helpers { log_of, north, report_on, report_rows, slowed, three_sensors, without_rows }
import ./log { Log, Sensor }

// The ship turns by a degree a second. Wire is 30 m aft, and is this many metres out from 111 on.
fn turning(error: F64) -> Log {
  var sensors = three_sensors.map(sensor => Sensor { ..sensor, mount: Mount {} })
  sensors[2].mount = Mount { forward: -30_000 }
  log_of(
    sensors,
    300,
    at => F64(at),
    (i, at) => north(if i == 2 and at >= 111 { error } else { 0.0 }),
  )
}

test "a slow sensor isn't blamed in a turn just after missing rows, whether or not they're a gap" {
  log = slowed(turning(0.0), 2, 8, true)
  expect report_rows(without_rows(log, 100, 110)) == ["00:01:40  No rows, for 11 s"]
  expect report_rows(without_rows(log, 104, 110)) == []
}

test "one that changes in every row is outvoted in the first row after them" {
  expect report_on(without_rows(turning(5.0), 104, 110))[1..] == [
    "00:01:51  Wire: Jumped, 5.0 m, for 3 min 8 s",
    "It stepped 5.0 m north, and was up to 5.0 m out. Outvoted from 00:01:51.",
  ]
}
