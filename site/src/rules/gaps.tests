import ./helpers { centered_log, report_on, with_gap }
import ./log { Log }

// Two minutes of rows, an hour apart. The wire is 9 m out from the row `first` to the row `last`.
fn hour_apart(first: Int, last: Int) -> Log {
  with_gap(
    centered_log(120, (i, at) => if i == 2 and first <= at <= last { 9.0 } else { 0.0 }),
    60,
    3600,
  )
}

// The first line of each finding.
fn entries(log: Log) -> List<Text> { report_on(log).filter(line => line.contains("  ")) }

test "an hour with no rows is listed, and a jump just before it doesn't last through it" {
  expect report_on(hour_apart(50, 59))[0] == "1 fault found, and 1 stretch can't be decided."
  expect entries(hour_apart(50, 59))
    == ["00:00:50  Wire: Jumped, 9.0 m, for 10 s", "00:01:00  No rows, for 1 h 0 min"]
}

test "a jump that's seen on both sides of it is one jump, for as long as it's seen" {
  expect entries(hour_apart(50, 69))
    == ["00:00:50  Wire: Jumped, 9.0 m, for 20 s", "00:01:00  No rows, for 1 h 0 min"]
}
