import ./geometry { Point }
import ./helpers { labels, log_of, north, north_only, sensors_on, tolerance, with_gap }
import ./replay { replay }
import ./log { Log }

// The sonar reads every 10 seconds, and its last reading is `last`, at second 50. `others` says
// where each of the other two puts the ship, that many seconds later.
fn ending(last: F64, others: fn(Int, Int) -> F64?) -> Log {
  north_only(60, (i, at) => match i {
    1 if at % 10 != 0 => none
    1 => if at == 50 { last } else { F64(at) / 1000.0 }
    else => if at < 50 { 0.0 } else { others(i, at - 50) }
  })
}

test "a slow sensor isn't blamed when the ship sets off after its last reading" {
  expect labels(ending(0.05, (_, age) => 0.5 * F64(age))) == []
}

type Pace = Int where 2 <= it <= 10
type Tenths = Int where 0 <= it <= 30
type Sequel = log_ends | sensor_stops | silence | gap

// S1 reads for the last time at `last`, and the ship then sets off. If S1 is heard again, after a
// silence or a gap, the ship is back by then. S3 may share its source.
test "nor is it doubted, whatever the ship's way, and whatever keeps it from reading again" (
  pace: Pace,
  tenths: Tenths,
  bearing: u8,
  sequel: Sequel,
  has_partner: Bool,
) {
  last = 5 * pace
  log = log_of(
    sensors_on([0, 1, 2, if has_partner { 1 } else { 3 }]),
    if sequel == :log_ends { last + pace } else { 120 },
    _ => 0.0,
    (i, at) => {
      is_silent = at > last and (sequel == :sensor_stops or (sequel == :silence and at < last + 30))
      if i == 1 and (at % pace != 0 or is_silent) { return none }
      gone = if last < at < last + pace { F64((at - last) * tenths) / 10.0 } else { 0.0 }
      Point.toward(1.5 * F64(bearing), gone).plus(Point { north: 200 * i, east: at })
    },
  )
  instants = replay(with_gap(log, last + pace, if sequel == :gap { 60 } else { 0 }), tolerance)
  expect instants.all(it => it.verdict() == :agreed)
}

test "nor if one of the others was blank in the row of that reading" {
  expect labels(ending(0.05, (i, age) => if i == 0 and age == 0 { none } else { 0.5 * F64(age) }))
    == []
}

test "a last reading that was wrong when taken is still blamed, whichever way the ship goes" {
  expect labels(ending(each(-9.0, -3.1, 9.0), (_, age) => 0.5 * F64(age))) == ["Sonar Jumped 50-59"]
}

test "a good one still helps to outvote another sensor" {
  (way, jump) = each((0.0, 9.0), (0.3, 3.1), (0.3, -6.0))
  log = ending(0.05, (i, age) => way * F64(age) + if i == 2 and age >= 5 { jump } else { 0.0 })
  expect labels(log) == ["Wire Jumped 55-59"]
}

test "even while it has slack for the ship's travel" {
  log = log_of(
    sensors_on([0, 1, 2, 3]),
    60,
    _ => 0.0,
    (i, at) => {
      if i == 1 and at % 10 != 0 { return none }
      north(F64(max(at - 50, 0)) / 2.0)
        .plus(Point { east: if i == 3 and at >= 55 { 4000 } else { at } })
    },
  )

  expect labels(log) == ["S3 Jumped 55-59"]
}

test "it has none for travel that the others don't both show" {
  (gps, wire) = each((0.0, 1.0), (-1.0, 1.0))
  instants = replay(ending(0.0, (i, age) => F64(age) * if i == 0 { gps } else { wire }), tolerance)
  expect instants[50..].all(it => it.sightings[1] is some(sonar) and sonar.placed.fix.slack < 10)
}
