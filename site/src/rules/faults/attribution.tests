// Faults that begin while Wire is silent, so that only GPS and Sonar remain.
import ../geometry { Point }
import ../helpers { east, findings_in, mounted_together, north, report_on, report_rows, with_noise }
import ../log { Log }

fn without_wire(gps: fn(Int) -> Point, sonar: fn(Int) -> Point) -> Log {
  mounted_together(600, (i, at) => match i {
    0 => gps(at)
    1 => sonar(at)
    _ if 150 <= at < 400 => none
    else => Point {}
  })
}

fn six_east(at: Int) -> Point {
  east(if at >= 300 { 6.0 } else { 0.0 })
}

const silence = "00:02:30  Wire: Silent, for 4 min 10 s"

test "one sensor's jump isn't charged to the other" {
  log = without_wire(at => north(if 200 <= at < 350 { 20.0 } else { 0.0 }), six_east)
  expect report_rows(log) == [
    silence,
    "00:03:20  GPS and Sonar: Undecided, 20.9 m, for 3 min 20 s",
    "00:06:40  Sonar: Strayed, 6.0 m, for 3 min 19 s",
  ]
  expect report_on(log).last()?.starts_with("It was up to 6.0 m out, to the east.") == true
}

test "nor is it taken for the start of the other's drift" {
  log = without_wire(
    at => north(if 300 <= at < 395 { 9.0 } else { 0.0 }),
    at => east(F64(max(at - 200, 0)) / 30.0),
  )
  expect report_rows(log) == [
    silence,
    "00:04:51  GPS and Sonar: Undecided, 11.1 m, for 1 min 49 s",
    "00:06:40  Sonar: Strayed, 13.3 m, for 3 min 19 s",
  ]
}

test "a sensor whose own error turns back strayed, though the other was right" {
  log = without_wire(_ => Point {}, at => if 200 <= at < 300 { east(12.0) } else { six_east(at) })
  expect report_rows(log) == [
    silence,
    "00:03:20  GPS and Sonar: Undecided, 12.0 m, for 3 min 20 s",
    "00:06:40  Sonar: Strayed, 6.0 m, for 3 min 19 s",
  ]
}

test "a lone change is still traced to its onset" {
  expect report_rows(without_wire(_ => Point {}, six_east))
    .has("00:05:00  Sonar: Jumped, 6.0 m, for 4 min 59 s")
}

test "and scatter isn't taken for a second change" {
  log = with_noise(without_wire(_ => Point {}, six_east), each(0..20), 0.5)
  expect report_rows(log).any(it => it.starts_with("00:05:00  Sonar: Jumped, "))
}

type Second = Int where 160 <= it <= 385
type Metres = Int where 4 <= it <= 30
type Length = Int where 1 <= it <= 200

// A drift goes as far as its size in 100 seconds.
data Planted { onset: Second, size: Metres, bearing: u8, is_drift: Bool }

fn Planted.error(self, at: Int) -> Point {
  share = if at < @onset { 0.0 } else if @is_drift { F64(at - @onset) / 100.0 } else { 1.0 }
  Point.toward(F64(@bearing) * 1.5, F64(@size) * share)
}

// GPS may jump and come back, but not within a row of Sonar's jump. That's the same log as one in
// which the ship moved, or there was a wild fix.
test "a fault that began with two sources left is told as it happened, or else it strayed" (
  sonar: Planted,
  gps: (Second, Length, Metres, u8)?,
) {
  (from, length, size, bearing) = gps else (0, 0, 4, 0)
  until = min(from + length, 395)
  if not sonar.is_drift and [from, until].any(it => (it - sonar.onset).abs() <= 1) { return }
  log = without_wire(
    at => Point.toward(F64(bearing) * 1.5, if from <= at < until { F64(size) } else { 0.0 }),
    at => sonar.error(at),
  )
  [found] = findings_in(log).filter_map(it => if it.event is :fault(fault) { fault } else { none })
    else panic("there should be one fault")
  expect found.sensor == 1 and found.worst.minus(sonar.error(599)).is_within(5)
  match found.pattern {
    :strayed => expect gps is not none and found.onset >= sonar.onset
    :jumped(step) =>
      expect found.onset == sonar.onset and step.minus(sonar.error(599)).is_within(100)
    :drifted(_) => expect sonar.is_drift and (found.onset - sonar.onset).abs() <= 30
    :froze => panic("nothing froze")
  }
}
