import ./findings { Finding, findings }
import ./helpers { centered_log, log_of, north, tolerance }
import ./log { Log, Sensor }
import ./replay { replay }
import ./report { write_report }

// The downloaded report, from its headline on, without its blank lines.
fn report_on(log: Log) -> List<Text> {
  instants = replay(log, tolerance)
  found = findings(instants, log.sensors.size, tolerance)
  lines = write_report("", log.sensors, instants, found, tolerance).lines()
  lines[4 + log.sensors.size..].filter(line => line != "").map(line => Text(line))
}

// The ship moves north by a tenth of a metre a second. The GPS follows it, and the others stop.
fn moving_off(seconds: Size, sonar_stops: Int, wire_stops: Int) -> Log {
  centered_log(seconds, (i, at) => F64(min(at, [at, sonar_stops, wire_stops][i])) / 10.0)
}

test "two frozen sensors that outvote a third are named, and listed" {
  expect report_on(moving_off(120, 20, 20)).join("\n") == """
    1 fault found, and 2 stretches can't be decided.
    00:00:20  GPS: Drifted, 9.9 m, for 1 min 39 s
    It slid north, at first by 6.00 m a minute, and was up to 9.9 m out. Outvoted from 00:00:51. The sensors that outvoted it were stuck: Sonar and Wire may have frozen.
    00:00:20  Sonar: May have frozen, for 1 min 39 s
    Its reading had stopped changing when it helped to outvote another sensor, and so had those of all that voted with it.
    00:00:20  Wire: May have frozen, for 1 min 39 s
    Its reading had stopped changing when it helped to outvote another sensor, and so had those of all that voted with it.
    """
}

test "sensors whose readings have never changed aren't stuck" {
  log = centered_log(120, (i, at) => if i == 0 { F64(max(at - 20, 0)) / 10.0 } else { 0.0 })
  expect report_on(log).join("\n") == """
    1 fault found.
    00:00:20  GPS: Drifted, 9.9 m, for 1 min 39 s
    It slid north, at first by 6.00 m a minute, and was up to 9.9 m out. Outvoted from 00:00:51.
    """
}
