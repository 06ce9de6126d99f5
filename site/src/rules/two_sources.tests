// Faults that begin while Wire is silent, so that only GPS and Sonar remain.
import ./geometry { Point }
import ./helpers { east, north, plain_log, report_on, report_rows }
import ./log { Log }

fn without_wire(gps: fn(Int) -> Point, sonar: fn(Int) -> Point) -> Log {
  plain_log(600, (i, at) => match i {
    0 => gps(at)
    1 => sonar(at)
    _ if 150 <= at < 400 => none
    else => Point {}
  })
}

fn six_east(at: Int) -> Point {
  east(if at >= 300 { 6.0 } else { 0.0 })
}

const silence = "00:02:30  Wire: Silent, for 4 min 10 s"

test "one sensor's jump isn't charged to the other" {
  log = without_wire(at => north(if 200 <= at < 350 { 20.0 } else { 0.0 }), six_east)
  expect report_rows(log) == [
    silence,
    "00:03:20  GPS and Sonar: Undecided, 20.9 m, for 3 min 20 s",
    "00:06:40  Sonar: Strayed, 6.0 m, for 3 min 19 s",
  ]
  expect report_on(log).last()?.starts_with("It was up to 6.0 m out, to the east.") == true
}

test "nor is it taken for the start of the other's drift" {
  log = without_wire(
    at => north(if 300 <= at < 395 { 9.0 } else { 0.0 }),
    at => east(F64(max(at - 200, 0)) / 30.0),
  )
  expect report_rows(log) == [
    silence,
    "00:04:51  GPS and Sonar: Undecided, 11.1 m, for 1 min 49 s",
    "00:06:40  Sonar: Strayed, 13.3 m, for 3 min 19 s",
  ]
}

test "a lone change is still traced to its onset" {
  expect report_rows(without_wire(_ => Point {}, six_east))
    .has("00:05:00  Sonar: Jumped, 6.0 m, for 4 min 59 s")
}
