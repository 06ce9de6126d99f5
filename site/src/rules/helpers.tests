// Builds logs for tests, with its own trigonometry, so that it shares no slip with the rules.
import random
import ./earth { Coordinates, degree }
import ./faults/fault { Fault }
import ./faults/faults { faults }
import ./faults/trace { present_of }
import ./findings { Finding, findings }
import ./geometry { Mount, Point }
import ./lineup { line_up }
import ./listing { Shortest }
import ./log { Log, Row, Sensor }
import ./replay { Instant, replay }
import ./report { write_report }
import ./wording

pub const tolerance = 3000

pub const three_sensors: List<Sensor> = [
  Sensor {
    name: "GPS",
    kind: :satellite,
    mount: Mount { forward: 30_000, starboard: 4000 },
    source: 0,
  },
  Sensor { name: "Sonar", kind: :acoustic, mount: Mount { forward: -12_000 }, source: 1 },
  Sensor {
    name: "Wire",
    kind: :wire,
    mount: Mount { forward: -25_000, starboard: -9000 },
    source: 2,
  },
]

// The same three, all mounted at the reference point.
pub const three_together: List<Sensor> =
  three_sensors.map(sensor => Sensor { ..sensor, mount: Mount {} })

pub fn north(length: F64) -> Point { Point.from_metres(length, 0.0) }
pub fn east(length: F64) -> Point { Point.from_metres(0.0, length) }

// Where a mount is, when the reference point is at `ship`.
pub fn mount_at(mount: Mount, ship: Point, heading: F64) -> Point {
  (forward, starboard) = (F64(mount.forward) / 1000.0, F64(mount.starboard) / 1000.0)
  ship.plus(Point.toward(heading, forward)).plus(Point.toward(heading + 90.0, starboard))
}

// A row a second. `ship` says where a sensor believes the reference point to be at a given second.
pub fn log_of(
  sensors: [Sensor],
  seconds: Size,
  heading: fn(Int) -> F64,
  ship: fn(Int, Int) -> Point?,
) -> Log {
  var rows = List<Row>()
  for at in 0..seconds {
    var readings = List<Point?>()
    for i, sensor in sensors {
      readings.push(ship(i, at).map(place => mount_at(sensor.mount, place, heading(at))))
    }

    rows.push(Row { time: at * 1000, heading: heading(at), readings })
  }

  Log { sensors, rows }
}

// The ship turns on the spot about `pivot`. `spot` says where a sensor believes that to be.
pub fn turn_about(
  pivot: Mount,
  sensors: [Sensor],
  headings: [F64],
  spot: fn(Int, Int) -> Point,
) -> Log {
  log_of(
    sensors,
    headings.size,
    at => headings[at],
    (i, at) => spot(i, at).minus(mount_at(pivot, Point {}, headings[at])),
  )
}

// The heading at each second, if the ship turns by `rate` degrees a second from the second `start`.
pub fn steady_turn(seconds: Size, rate: F64, start: Int = 0) -> List<F64> {
  List.filled_by(seconds, at => (F64(max(at - start, 0)) * rate).floor_mod(360.0))
}

// GPS, Sonar and Wire each have a place of their own, on a ship that heads north.
pub fn mounted_apart(seconds: Size, ship: fn(Int, Int) -> Point?) -> Log {
  log_of(three_sensors, seconds, _ => 0.0, ship)
}

// The three are all mounted at the reference point, so each reading is just what `place` gives.
pub fn mounted_together(seconds: Size, place: fn(Int, Int) -> Point?) -> Log {
  log_of(three_together, seconds, _ => 0.0, place)
}

// They're mounted together, and each reading is just so many metres north.
pub fn north_only(seconds: Size, place: fn(Int, Int) -> F64?) -> Log {
  mounted_together(seconds, (i, at) => place(i, at).map(north))
}

// They're mounted together on a ship that's still, and only Sonar has an error.
pub fn sonar_log(seconds: Size, error: fn(Int) -> Point?) -> Log {
  mounted_together(seconds, (i, at) => if i == 1 { error(at) } else { Point {} })
}

// The length in millimetres of an arc, rounded up.
pub fn arc(radius_in_metres: Int, degrees: Int) -> Int? {
  (F64(radius_in_metres * degrees) * 17.453292519943).ceil().to_int()
}

// Five minutes with a silence and a gap. If Sonar `is_wild`, it's 20 and 200 m out for a row each.
pub fn silence_and_gap(is_wild: Bool) -> Log {
  log = mounted_together(300, (i, at) => match (i, at) {
    (1, 20) if is_wild => east(20.0)
    (1, 60) if is_wild => east(200.0)
    (2, 220..=231) => none
    else => Point {}
  })

  without_rows(log, 260, 274)
}

// Five minutes in which Sonar jumps for 1, 4, 5 and 40 seconds. Wire is blank from the first to the
// last second of each pair.
pub fn four_jumps(wire_blanks: List<(Int, Int)> = []) -> Log {
  mounted_together(300, (i, at) => match (i, at) {
    (1, 20) => Point.from_metres(0.0, 20.0)
    (1, 60..=63) => north(-6.0)
    (1, 110..=114) => north(7.0)
    (1, 160..=199) => north(9.0)
    (2, _) if wire_blanks.any(((first, last)) => first <= at <= last) => none
    else => Point {}
  })
}

// Sensors named S0, S1 and so on, on these sources, and all mounted at the reference point.
pub fn sensors_on(sources: [Int]) -> List<Sensor> {
  List.filled_by(sources.size, i => Sensor {
    name: "S{i}",
    kind: :other,
    mount: Mount {},
    source: sources[i],
  })
}

pub fn faults_of(instants: [Instant], sensor: Int) -> List<Fault> {
  faults(instants, present_of(instants), sensor, tolerance)
}

pub fn findings_in(log: Log) -> List<Finding> {
  lined = line_up(log, tolerance)
  findings(replay(lined.log, tolerance), lined, tolerance)
}

// Each finding's sensors, label and rows.
pub fn labels(log: Log) -> List<Text> {
  findings_in(log).map(
    it => "{wording.names(log.sensors, it.sensors)} {wording.label(it)} {it.rows.first}-{it.rows.last}"
  )
}

pub fn written_report(log: Log, shortest: Shortest = 0, title: Str = "") -> Text {
  lined = line_up(log, tolerance)
  instants = replay(lined.log, tolerance)
  write_report(title, lined, instants, findings(instants, lined, tolerance), tolerance, shortest)
}

// The written report, from its headline on, without its blank lines.
pub fn report_on(log: Log, shortest: Shortest = 0) -> List<Text> {
  text = written_report(log, shortest)
  text.lines()[4 + log.sensors.size..].filter(line => line != "").map(line => Text(line))
}

// The first line of each row of the written report.
pub fn report_rows(log: Log, shortest: Shortest = 0) -> List<Text> {
  report_on(log, shortest).filter(line => line.contains("  "))
}

// The log in which a sensor reads once in `pace` seconds, and has repeats or blanks between. It
// reads in the first row, and when the second is `phase` past a multiple of its pace, unless that
// reading is `missed`.
pub fn slowed(
  take log: Log,
  sensor: Int,
  pace: Int,
  repeats: Bool,
  phase: Int = 0,
  missed: Int? = none,
) -> Log {
  for at in 1..log.rows.size {
    if at % pace == phase % pace and at != missed { continue }
    log.rows[at].readings[sensor] = if repeats { log.rows[at - 1].readings[sensor] } else { none }
  }

  log
}

// The same for each sensor, at its own pace and phase.
pub fn all_slowed(take log: Log, paces: [Int], repeats: Bool, phases: List<Int> = []) -> Log {
  for i, pace in paces { log = slowed(log, i, pace, repeats, phases.get(i) else 0) }
  log
}

// How a slow sensor reads, for the tests that draw one.
pub data Habit { pace: Seconds, phase: Seconds, repeats: Bool }
type Seconds = Int where 1 <= it <= 20

// The log with this many metres of scatter in every reading, north and east.
pub fn with_noise(take log: Log, seed: Int, scatter: F64) -> Log {
  var rng = random.new(seed)
  for edit row in log.rows {
    for edit reading in row.readings {
      reading = reading?.plus(Point.from_metres(scatter * rng.normal(), scatter * rng.normal()))
    }
  }

  log
}

// The log without its rows from the second `first` to `last`.
pub fn without_rows(take log: Log, first: Int, last: Int) -> Log {
  log.rows.retain(row => not (first * 1000 <= row.time <= last * 1000))
  log
}

// The log with this many seconds of no rows before the row `after`.
pub fn with_gap(take log: Log, after: Int, seconds: Int) -> Log {
  for edit row in log.rows[after..] { row.time += seconds * 1000 }
  log
}

// The log with a sensor's readings measured from another origin, so that each gains these metres.
pub fn with_origin(take log: Log, sensor: Int, ahead: Int, aside: Int) -> Log {
  log.sensors[sensor].frame = :own_origin
  for edit row in log.rows {
    row.readings[sensor] =
      row.readings[sensor]?.plus(Point { north: ahead * 1000, east: aside * 1000 })
  }

  log
}

// The log with these sensors' readings rounded to whole metres.
pub fn rounded(take log: Log, sensors: [Int]) -> Log {
  for edit row in log.rows {
    for i in sensors {
      row.readings[i] = row.readings[i].map(
        it => Point.from_metres((F64(it.north) / 1000.0).round(), (F64(it.east) / 1000.0).round())
      )
    }
  }

  log
}

// The log with a sensor in degrees, rounded to this many parts of one. The grid's origin is at this
// latitude, and near longitude 2.
pub fn in_rounded_degrees(take log: Log, sensor: Int, latitude: F64, parts: Int) -> Log {
  angle = latitude.to_radians()
  per_north = 111_132.92 - 559.82 * (2.0 * angle).cos() + 1.175 * (4.0 * angle).cos()
  per_east = 111_412.84 * angle.cos() - 93.5 * (3.0 * angle).cos()
  log.sensors[sensor].frame = :degrees
  for edit row in log.rows {
    if row.coordinates.is_empty() { row.coordinates = row.readings.map(_ => none) }
    point = row.readings[sensor].take() else continue
    angles = [
      latitude + F64(point.north) / 1000.0 / per_north,
      2.0 + F64(point.east) / 1000.0 / per_east,
    ].map(it => (it * F64(parts)).round().to_int_clamped() * (degree / parts))
    row.coordinates[sensor] = Coordinates { latitude: angles[0], longitude: angles[1] }
  }

  log
}
