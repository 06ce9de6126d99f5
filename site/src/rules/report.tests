import ./helpers { mounted_apart, north, report_on, written_report }

test "the report gives each fault's onset and size, and the settings behind them" {
  log = mounted_apart(301, (i, at) => north(match i {
    0 if 20 <= at < 50 => -8.0
    2 if at >= 100 => F64(at - 100) * 0.05
    else => 0.0
  }))

  expect written_report(log, title: "Trial").lines().join("\n") == """
    Position reference report: Trial
    00:00:00 to 00:05:00, with a tolerance of 3 m

    GPS: satellite, source A, 30 m forward, 4 m to starboard
    Sonar: acoustic, source B, -12 m forward, 0 m to starboard
    Wire: wire, source C, -25 m forward, -9 m to starboard

    2 faults found.

    00:00:20  GPS: Jumped, 8.0 m, for 30 s
    It stepped 8.0 m south, and was up to 8.0 m out. Outvoted from 00:00:20.

    00:01:40  Wire: Drifted, 10.0 m, for 3 min 20 s
    It slid north, at first by 3.00 m a minute, and was up to 10.0 m out. Outvoted from 00:02:41.
    """
}

test "the headline doesn't call a log clean if nothing could be checked or decided" {
  expect report_on(mounted_apart(20, (_, _) => north(0.0))).has("No faults found.")
  expect report_on(mounted_apart(20, (i, _) => if i == 0 { north(0.0) } else { none }))
    .has("There's no second source to compare with.")
  expect report_on(mounted_apart(20, (i, _) => north(F64(i) * 9.0)))
    .has("No sensor is blamed, and 1 stretch can't be decided.")
}

test "a log isn't called uncheckable for a spell with one source" {
  expect report_on(mounted_apart(20, (i, at) => if i == 0 or at >= 5 { north(0.0) } else { none }))
    .has("No faults found.")
}
