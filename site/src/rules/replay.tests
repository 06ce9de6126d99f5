import ./faults/trace { present_of, trace_of }
import ./geometry { Mount }
import ./helpers {
  log_of, mounted_apart, north, sensors_on, slowed, steady_turn, three_sensors, tolerance,
  turn_about,
}

type Place = Int where -35 <= it <= 35
type Pace = Int where 1 <= it <= 10

// A sensor reads once in `pace` seconds, and the log has repeats or blanks in between.
data Fitted {
  forward: Place,
  starboard: Place,
  source: Source,
  pace: Pace,
  repeats: Bool,
  error: u8,
}

fn healthy_turn(fitted: [Fitted], pivot: Mount, headings: [F64]) -> Log {
  sensors = fitted.map(it => log.Sensor {
    name: "",
    kind: :other,
    source: it.source,
    mount: Mount { forward: it.forward * 1000, starboard: it.starboard * 1000 },
  })

  var turn = turn_about(
    pivot,
    sensors,
    headings,
    (i, at) => Point.toward(F64(fitted[i].error) * F64(at), 1.49),
  )
  for i, it in fitted { turn = slowed(turn, i, it.pace, it.repeats) }
  turn
}

test "no turn on the spot puts a healthy sensor in doubt" (
  first: Fitted,
  others: List<Fitted>,
  forward: Place,
  starboard: Place,
  swings: List<i8>,
) {
  var headings: List<F64> = [350.0, 355.0]
  for swing in swings {
    for _ in 0..3 {
      headings.push((headings[headings.size - 1] + F64(swing)).floor_mod(360.0))
    }
  }

  fitted = [first] + others[..min(others.size, 7)]
  pivot = Mount { forward: forward * 1000, starboard: starboard * 1000 }
  for instant in replay(healthy_turn(fitted, pivot, headings), tolerance) {
    expect instant.verdict() is :agreed | :unchecked
    expect instant.sightings.all(each => (each?.distance else 0) <= tolerance)
  }
}

type Seconds = Int where 1 <= it <= 20
type Rate = Int where -30 <= it <= 30

test "nor does one in which a slow sensor misses readings, or stops" (
  slow: Fitted,
  pace: Seconds,
  missed: List<Seconds>,
  forward: Place,
  starboard: Place,
  start: Seconds,
  rate: Rate,
) {
  fitted = [0, 1, 2].map(source => Fitted { ..slow, source, pace: 1 })
  pivot = Mount { forward: forward * 1000, starboard: starboard * 1000 }
  headings = steady_turn(90, F64(rate), start)
  var turn = slowed(healthy_turn(fitted, pivot, headings), 1, pace, false)
  for at, edit row in turn.rows {
    if missed.any(nth => nth * pace == at) { row.readings[1] = none }
  }

  expect replay(turn, tolerance).all(it => it.verdict() == :agreed)
}

const slow_pair = [
  Fitted { forward: 0, starboard: 0, source: 0, pace: 1, repeats: false, error: 0 },
  Fitted { forward: -22, starboard: 19, source: 1, pace: 4, repeats: true, error: 0 },
]

test "a slow sensor that has long been steady isn't doubted when a turn begins" {
  headings = steady_turn(40, 3.0, start: 20)
  expect replay(healthy_turn(slow_pair, Mount {}, headings), tolerance)
    .all(it => it.verdict() == :agreed)
}

test "nor is one whose reading is older than the log, which begins in a turn" {
  var turn = healthy_turn(slow_pair, Mount {}, steady_turn(40, 3.0))
  turn.rows.remove_range(0, 3)
  expect replay(turn, tolerance).all(it => it.verdict() == :agreed)
}

test "a fault shows at its own size in a turn" {
  turn =
    log_of(three_sensors, 40, at => F64(at) * 9.0, (i, _) => north(if i == 2 { 5.0 } else { 0.0 }))
  instants = replay(turn, tolerance)
  trace = trace_of(instants, present_of(instants), 2, tolerance)
  for row, instant in instants {
    expect instant.standing(2) == :outvoted and instant.majority(tolerance) == 2
    expect (trace.offset(row) else Point {}).minus(north(5.0)).is_within(3)
    expect (instant.center() else north(9.0)).is_within(3)
  }
}

test "a sensor that drops out loses its vote at once" {
  instants = replay(
    mounted_apart(8, (i, at) => match i {
      1 if 4 <= at <= 5 => none
      2 if at >= 3 => north(8.0)
      else => north(0.0)
    }),
    tolerance,
  )
  expect instants.map(it => it.verdict())
    == [:agreed, :agreed, :agreed, :outvoted, :undecided, :undecided, :outvoted, :outvoted]
}

test "a slow sensor keeps its vote between readings, and isn't blamed for the ship's travel" {
  run = mounted_apart(41, (i, at) => if i == 1 and at % 5 != 0 {
    none
  } else {
    north(F64(max(at - 10, 0)).pow(2.0) / 60.0)
  })

  for instant in replay(run, tolerance) {
    expect instant.source_count() == 3 and instant.verdict() == :agreed
  }
}

test "a jump earns no slack" {
  instants = replay(
    mounted_apart(12, (i, at) => north(if i == 0 and at >= 2 { 3.1 } else { 0.0 })),
    tolerance,
  )
  expect instants[2..].all(it => it.standing(0) == :outvoted)
}

fn distances(places: [F64?]) -> List<Int?> {
  instant = replay(mounted_apart(2, (i, _) => places[i].map(north)), tolerance)[0]
  instant.sightings.map(each => each?.distance)
}

expect distances([0.0, 1.0, 7.0]) == [1000, 1000, 6000]
expect distances([0.0, none, 7.0]) == [7000, none, 7000]
expect distances([none, none, 7.0]) == [none, none, none]

test "sensors that share a source weigh as one in the ship's position" {
  sensors = three_sensors.map(it => log.Sensor { ..it, source: it.source / 2 })
  shared = log_of(sensors, 2, _ => 0.0, (i, _) => north(if i == 2 { 2.0 } else { 0.0 }))
  expect replay(shared, tolerance)[0].center() == north(1.0)
}

test "of five sources, a sensor's distance is to the farther of the two nearest" {
  places = [0.0, 1.0, 2.5, 7.0, 20.0]
  log = log_of(sensors_on([0, 1, 2, 3, 4]), 2, _ => 0.0, (i, _) => north(places[i]))
  expect replay(log, tolerance)[0].sightings.map(each => each?.distance else 0)
    == [2500, 1500, 2500, 6000, 17_500]
}
