// Plants faults in a sensor that's less tidy than the simulator's, and expects to find just those.
import random
import ../geometry { Point }
import ../helpers { faults_of, mounted_apart, north, slowed, tolerance }
import ../log { Log }
import ../replay { replay }
import ./fault { Fault }

type Mishap = jump | drift | freeze
type Metres = Int where 8 <= it <= 30

// It lasts for `length` seconds. A drift reaches its size at the end. In a freeze, the ship holds
// still for a while, and then goes that far off and comes back.
data Planted { mishap: Mishap, size: Metres }

const length = 100

fn Planted.error(self, age: Int) -> Point {
  if not (0 <= age < length) or @mishap == :freeze { return Point {} }
  north(F64(@size) * if @mishap == :jump { 1.0 } else { F64(age) / F64(length) })
}

fn Planted.ship(self, age: Int) -> Point {
  if @mishap != :freeze { return Point {} }
  north(F64(@size * max(0, 30 - (age - 60).abs())) / 30.0)
}

// A healthy sensor's steady error, which is within the tolerance.
type Tenths = Int where 0 <= it <= 28
data Bias { tenths: Tenths, bearing: u8 }

fn Bias.error(self) -> Point { Point.toward(F64(@bearing) * 1.5, F64(@tenths) / 10.0) }

// The wire has each of these faults, from the second that's given with it.
fn wire_log(seconds: Size, bias: Bias, planted: [(Int, Planted)]) -> Log {
  var log = mounted_apart(seconds, (i, at) => {
    var place = Point { east: at % 3 * 5 }.plus(if i == 2 { bias.error() } else { Point {} })
    for (start, fault) in planted {
      place = place.plus(fault.ship(at - start))
      if i == 2 { place = place.plus(fault.error(at - start)) }
    }

    some(place)
  })

  for (start, fault) in planted {
    if fault.mishap != :freeze { continue }
    for at in start..start + length { log.rows[at].readings[2] = log.rows[start].readings[2] }
  }

  log
}

fn wire_faults(log: Log) -> List<Fault> { faults_of(replay(log, tolerance), 2) }

fn expect_found(found: Fault, start: Int, planted: Planted) {
  expect found.last == start + length - 1
  match planted.mishap {
    :jump => {
      expect found.onset == start
      expect found.pattern is :jumped(step) and step.minus(planted.error(0)).is_within(100)
    }
    :drift => expect found.pattern is :drifted(_) and (found.onset - start).abs() <= 1
    :freeze => expect found.pattern == :froze and found.onset == start
  }
}

type Rest = Int where 70 <= it <= 200

test "two faults over a minute apart are both listed, whatever the sensor's steady error" (
  bias: Bias,
  first: Planted,
  rest: Rest,
  second: Planted,
) {
  planted = [(40, first), (40 + length + rest, second)]
  found = wire_faults(wire_log(450, bias, planted))
  expect found.size == 2
  for i, (start, fault) in planted { expect_found(found[i], start, fault) }
}

type Centimetres = Int where 110 <= it <= 600

test "a freeze is a freeze, however much of the error was there before it" (
  bias: Bias,
  moved: Centimetres,
) {
  // The ship moves the way that adds to the wire's error.
  var log = mounted_apart(200, (i, at) => {
    away = F64(moved * (at - 100).clamp(0, 50)) / 5000.0
    ship = Point { east: at % 3 * 5 }.minus(Point.toward(F64(bias.bearing) * 1.5, away))
    some(if i == 2 { ship.plus(bias.error()) } else { ship })
  })

  for at in 40..200 { log.rows[at].readings[2] = log.rows[40].readings[2] }
  found = wire_faults(log)
  expect found.all(it => it.pattern == :froze and it.onset == 40)
  if 10 * bias.tenths + moved > 302 { expect found.size == 1 }
}

type Creep = Int where 1 <= it <= 100
type Wait = Int where 300 <= it <= 600

test "a fault has its own onset and size, however the sensor came by its steady error" (
  bias: Bias,
  creep: Creep,
  wait: Wait,
  planted: Planted,
) {
  start = 200 + creep + wait
  var log = wire_log(start + 120, bias, [(start, planted)])
  for at in 0..200 + creep {
    to_come = Point.toward(
      F64(bias.bearing) * 1.5,
      F64(bias.tenths * min(200 + creep - at, creep)) / F64(10 * creep),
    )
    log.rows[at].readings[2] = log.rows[at].readings[2]?.minus(to_come)
  }

  found = wire_faults(log)
  expect found.size == 1
  expect_found(found[0], start, planted)
}

type Pace = Int where 1 <= it <= 10
type Speed = Int where 0 <= it <= 5

// The ship goes steadily east, by up to half a metre a second.
test "a slow sensor's jump or drift is one fault, which begins within a reading of when it did" (
  pace: Pace,
  repeats: Bool,
  speed: Speed,
  is_jump: Bool,
  size: Metres,
) {
  log = mounted_apart(160, (i, at) => {
    error = if is_jump { size * 1000 } else { size * 25 * (at - 100) }
    Point { north: if i == 2 and at >= 100 { error } else { 0 }, east: at * speed * 100 + at % 7 }
  })

  found = wire_faults(slowed(log, 2, pace, repeats))
  expect found.size == 1 and (found[0].onset - 100).abs() <= pace
  expect if is_jump { found[0].pattern is :jumped(_) } else { found[0].pattern is :drifted(_) }
}

type Calm = Int where 21 <= it <= 40

// It lurches to each place that's drawn, or back to where it began.
test "a frozen sensor has just that fault, however the ship lurches about" (
  calm: Calm,
  lurches: List<(i8, i8)?>,
) {
  var ship = List.filled_by(calm, at => Point { east: at })
  for lurch in lurches {
    (ahead, aside) = lurch else (0, 0)
    ship += List.filled(4, Point { north: Int(ahead) * 100, east: Int(aside) * 100 })
  }

  log = mounted_apart(ship.size, (i, at) => ship[if i == 2 { min(at, 20) } else { at }])
  expect wire_faults(log).map(it => (it.pattern, it.onset)) is [] | [(:froze, 20)]
}

type Far = Int where 10 <= it <= 200

// A freeze only shows for a while, so the sonar is back by the middle of that.
type Overlap = Int where 5 <= it <= 60

// The sonar is far off to the east or west, from well before the wire's fault until partway in.
test "another sensor's fault changes nothing about this one's" (
  planted: Planted,
  far: Far,
  is_west: Bool,
  overlap: Overlap,
) {
  var log = wire_log(220, Bias { tenths: 0, bearing: 0 }, [(100, planted)])
  error = Point { east: far * if is_west { -1000 } else { 1000 } }
  for at in 50..100 + overlap {
    log.rows[at].readings[1] = log.rows[at].readings[1]?.plus(error)
  }

  found = wire_faults(log)
  expect found.size == 1
  expect_found(found[0], 100, planted)
}

test "noise in a slow sensor's drift isn't taken for its last change" {
  var rng = random.new(each(0..30))
  readings = List.filled_by(
    90,
    i => Point.from_metres(F64(max(i - 60, 0)) / 4.0 + 0.3 * rng.normal(), 0.3 * rng.normal()),
  )
  [found] = wire_faults(mounted_apart(900, (i, at) => if i == 2 {
    readings[at / 10]
  } else {
    Point {}
  })) else panic("there should be one fault")

  expect found.pattern is :drifted(_) and (found.onset - 600).abs() <= 40
}
