import ../geometry { Point }
import ../helpers { faults_of, log_of, mounted_apart, north, sensors_on, three_sensors, tolerance }
import ../log { Log }
import ../replay { replay }
import ./fault { Pattern }

fn wire_faults(log: Log) -> List<Fault> {
  instants = replay(log, tolerance)
  expect faults_of(instants, 0).is_empty() and faults_of(instants, 1).is_empty()
  faults_of(instants, 2)
}

// The ship is still, and the wire is wrong by this many metres to the north.
fn with_error(seconds: Size, error: fn(Int) -> F64?) -> List<Fault> {
  wire_faults(mounted_apart(seconds, (i, at) => if i == 2 {
    error(at).map(north)
  } else {
    north(0.0)
  }))
}

fn fault(pattern: Pattern, onset: Int, caught: Int, last: Int, worst: F64) -> Fault {
  Fault { sensor: 2, pattern, onset, caught, last, worst: north(worst) }
}

test "a jump to a steady reading is a jump, and not a freeze" {
  expect with_error(90, at => if 40 <= at < 70 { 8.0 } else { 0.0 })
    == [fault(:jumped(north(8.0)), 40, 40, 69, 8.0)]
}

test "a single wild reading is a jump" {
  expect with_error(20, at => if at == 9 { -50.0 } else { 0.0 })
    == [fault(:jumped(north(-50.0)), 9, 9, 9, -50.0)]
}

test "a drift is traced back to before the vote could catch it" {
  expect with_error(201, at => F64(max(at - 100, 0)) * 0.05)
    == [fault(:drifted(north(3.0)), 100, 161, 200, 5.0)]
}

test "a drift that passes the tolerance at every step is still one drift" {
  expect with_error(10, at => F64(max(at - 3, 0)) * 4.0)
    == [fault(:drifted(north(240.0)), 3, 4, 9, 24.0)]
}

test "each of two jumps is listed, whether or not the sensor came back between them" {
  expect with_error(100, at => if 20 <= at < 30 { 6.0 } else if at >= 45 { -7.0 } else { 0.0 })
    == [fault(:jumped(north(6.0)), 20, 20, 29, 6.0), fault(:jumped(north(-7.0)), 45, 45, 99, -7.0)]
  expect with_error(60, at => if at >= 40 { 15.0 } else if at >= 20 { 6.0 } else { 0.0 })
    == [fault(:jumped(north(6.0)), 20, 20, 39, 6.0), fault(:jumped(north(9.0)), 40, 40, 59, 15.0)]
}

test "a sensor that starts out wrong, or comes back wrong, gets no made-up story" {
  expect with_error(30, _ => 6.0) == [fault(:strayed, 0, 0, 29, 6.0)]
  expect with_error(90, at => if at < 20 { 0.0 } else if at < 60 { none } else { 6.0 })
    == [fault(:strayed, 60, 60, 89, 6.0)]
}

test "a freeze is one fault, however often the ship wanders away and back" {
  wandering = mounted_apart(200, (i, at) => {
    seen = if i == 2 and 40 <= at < 180 { 40 } else { at }
    north(F64((seen % 80 - 40).abs()) / 8.0)
  })

  expect wire_faults(wandering) == [fault(:froze, 40, 65, 179, -5.0)]
}

test "a turn gives a frozen sensor away, though the ship stays put" {
  var turn =
    log_of(three_sensors, 61, at => F64(max(at - 20, 0)), (_, at) => north(F64(at % 2) / 100.0))
  for at in 6..61 { turn.rows[at].readings[2] = turn.rows[5].readings[2] }
  [found] = wire_faults(turn) else panic("there should be one fault")
  expect found.pattern == :froze and found.onset == 5 and found.caught == 27

  // The wire is 26.57 m from the reference point, and the chord of 40 degrees is 0.684 of that.
  expect (found.worst.length() - 18_175).abs() < 20
}

test "a slow sensor's repeats don't make its drift a freeze" {
  [found] = with_error(200, at => F64(max(at - at % 4 - 100, 0)) * 0.05)
    else panic("there should be one fault")
  expect found.pattern is :drifted(_) and (found.onset - 100).abs() <= 4
}

test "every instant at which a sensor is outvoted is in one of its faults" (
  errors: List<(i8?, i8?, i8?)>,
) {
  if errors.size < 2 { return }
  instants = replay(
    mounted_apart(errors.size, (i, at) => {
      (a, b, c) = errors[at]
      [a, b, c][i].map(error => north(F64(error)))
    }),
    tolerance,
  )
  for sensor in 0..3 {
    found = faults_of(instants, sensor)
    expect found.all(
      it => it.onset <= it.caught <= it.last and instants[it.caught].standing(sensor) == :outvoted
    )
    for row, instant in instants {
      if instant.standing(sensor) == :outvoted {
        expect found.any(it => it.caught <= row <= it.last)
      }
    }
  }
}

test "a slow drift in coarse readings isn't taken for a freeze" {
  coarse = mounted_apart(900, (i, at) => match i {
    2 => north(F64(max(at - 100, 0) / 20) / 10.0)
    else => north(if at % 2 == 0 { 0.05 } else { -0.05 })
  })

  [found] = wire_faults(coarse) else panic("there should be one fault")
  expect found.pattern is :drifted(_) and (found.onset - 110).abs() <= 10
}

// Five sources are on a ring, too far apart to agree. S5 shares a source with S0, and is in the
// middle, where it agrees with them all.
test "a sensor is listed even if every sensor that's independent of it is outvoted too" {
  ring = log_of(
    sensors_on([0, 1, 2, 3, 4, 0]),
    5,
    _ => 0.0,
    (i, _) => if i == 5 { Point {} } else { Point.toward(72.0 * F64(i), 2.9) },
  )
  instants = replay(ring, tolerance)
  expect instants[0].sensors_that_are(:outvoted) == [0, 1, 2, 3, 4]
  [found] = faults_of(instants, 0) else panic("there should be one fault")

  // The middle of the other four is a quarter of the ring's radius south of its center.
  expect found.worst.minus(north(1.25 * 2.9)).is_within(2)
}

test "a jump over a blank of up to 10 seconds is still a jump" {
  for (back, pattern) in [(29, Pattern.jumped(north(6.0))), (30, Pattern.strayed)] {
    expect with_error(60, at => if at < 20 { 0.0 } else if at < back { none } else { 6.0 })
      == [fault(pattern, back, back, 59, 6.0)]
  }
}

test "so is one between two rows of a log that has a row a minute" {
  var log = mounted_apart(20, (i, at) => north(if i == 2 and at >= 10 { 6.0 } else { 0.0 }))
  for edit row in log.rows { row.time *= 60 }
  expect wire_faults(log) == [fault(:jumped(north(6.0)), 10, 10, 19, 6.0)]
}

test "a fast drift that starts or stops while the sensor is outvoted isn't a further jump" {
  expect with_error(60, at => if at < 20 { 0.0 } else { 6.0 + 4.0 * F64((at - 40).clamp(0, 5)) })
    == [fault(:jumped(north(6.0)), 20, 20, 59, 26.0)]
}

test "a quick drift that levels off isn't a jump" {
  [found] = with_error(60, at => F64((at - 20).clamp(0, 4))) else panic("there should be one fault")
  expect found.pattern is :drifted(_) and found.caught == 24
}

test "a sensor that had long been steady can still freeze for a short while" {
  log = mounted_apart(
    90,
    (i, at) => north(if i == 2 and 40 <= at < 55 { 0.01 } else { F64(max(at - 40, 0)) / 2.0 }),
  )
  expect wire_faults(log).map(it => (it.pattern, it.onset)) == [(:froze, 40)]
}

test "a sensor that's always a little off can recover, and have another fault" {
  found = with_error(600, at => {
    error = if 100 <= at < 110 { 4.0 } else { F64(max(at - 400, 0)) / 10.0 }
    2.0 + error + F64(at % 2) / 1000.0
  })

  expect found.map(it => (it.onset, it.last)) == [(100, 109), (400, 599)]
}

test "one that hovers at the tolerance has its jump listed, with its own onset and size" {
  found = with_error(600, at => if at == 100 { 3.1 } else if at >= 500 { 30.0 } else { 2.5 })
  expect found.map(it => (it.onset, it.last)) == [(100, 100), (500, 599)]
  expect found[1].pattern == :jumped(north(27.5))
}

test "a sensor that's always a little off still drifts when it drifts" {
  expect with_error(201, at => 2.5 + F64(max(at - 100, 0)) * 0.05)
    == [fault(:drifted(north(3.0)), 100, 111, 200, 7.5)]
}

test "and freezes when it freezes" {
  log = mounted_apart(600, (i, at) => {
    seen = if i == 2 { min(at, 100) } else { at }
    north(F64(seen % 2 - (seen - 300).clamp(0, 150)) / 100.0 + if i == 2 { 2.0 } else { 0.0 })
  })

  expect wire_faults(log).map(it => (it.pattern, it.onset)) == [(:froze, 100)]
}

test "a harmless shift long before isn't taken for a fault's onset" {
  expect with_error(1100, at => if at < 300 { 0.0 } else if at < 1000 { 2.0 } else { 8.0 })
    == [fault(:jumped(north(6.0)), 1000, 1000, 1099, 8.0)]
  expect with_error(1101, at => if at < 300 { 0.0 } else { 2.0 + F64(max(at - 1000, 0)) * 0.08 })
    == [fault(:drifted(north(4.8)), 1000, 1013, 1100, 10.0)]
}

test "a frozen sensor doesn't jump when the ship moves between two rows" {
  var log = mounted_apart(20, (i, at) => {
    seen = if i == 2 { min(at, 5) } else { at }
    north(F64(seen % 2) / 100.0 + if seen >= 14 { 10.0 } else if seen >= 9 { 5.0 } else { 0.0 })
  })

  for edit row in log.rows { row.time *= 30 }
  expect wire_faults(log).map(it => (it.pattern, it.onset)) == [(:froze, 5)]
}

test "a slow sensor's fast drift is one drift, and not a jump at each reading" {
  found = with_error(200, at => if at % 10 == 0 { F64(max(at - 100, 0)) * 0.5 } else { none })
  expect found.size == 1 and found[0].pattern is :drifted(_) and (found[0].onset - 100).abs() < 10
}

test "a fault that begins during another has its own onset and size" {
  wrong = each(9.0, 100.0, -30.0)
  log = mounted_apart(140, (i, at) => north(match i {
    1 if 20 <= at < 60 => wrong
    2 if 40 <= at < 100 => -9.0
    else => 0.0
  }))

  expect faults_of(replay(log, tolerance), 2) == [fault(:jumped(north(-9.0)), 40, 60, 99, -9.0)]
}

test "if two go wrong at once, the one that's caught later gets no made-up story" {
  log = mounted_apart(140, (i, at) => north(match i {
    1 if 20 <= at < 60 => 30.0
    2 if 20 <= at < 100 => -9.0
    else => 0.0
  }))

  expect wire_faults(log) == [fault(:strayed, 60, 60, 99, -9.0)]
}

test "a freeze is listed once, even if the ship goes and comes back in its first seconds" {
  log = mounted_apart(120, (i, at) => {
    seen = if i == 2 { min(at, 20) } else { at }
    north(F64(seen % 2) / 100.0 + if 22 <= seen < 25 or seen >= 60 { 6.0 } else { 0.0 })
  })

  expect wire_faults(log).map(it => (it.pattern, it.onset, it.last)) == [(:froze, 20, 119)]
}
