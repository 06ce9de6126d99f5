import ./helpers { centered_log, log_of, north, sensors_on, tolerance, with_gap, with_origin }

// Sonar and Wire have their own origins. `place` is where each truly puts the ship.
fn three(place: fn(Int, Int) -> F64?) -> Log {
  with_origin(with_origin(centered_log(180, place), 1, 80, -40), 2, 5, 12)
}

fn linings(log: Log) -> List<Lining> { line_up(log, tolerance).linings }

fn by(ahead: F64, aside: F64) -> Lining { :shifted(Point.from_metres(ahead, aside)) }

test "each sensor with its own origin gets one shift, which a fault after the minute doesn't change" {
  place = centered_log(180, (i, at) => if i == 1 and at >= 60 { 8.0 } else { 0.0 })
  lined = line_up(three((i, at) => if i == 1 and at >= 60 { 8.0 } else { 0.0 }), tolerance)
  expect lined.linings == [:anchor, by(-80.0, 40.0), by(-5.0, -12.0)]
  expect lined.log.rows == place.rows
}

test "with no other anchor, the first sensor is one" {
  expect linings(with_origin(three((_, _) => 0.0), 0, 100, 0))
    == [:anchor, by(20.0, 40.0), by(95.0, -12.0)]
}

test "the shift is the median of the minute's differences, north and east apart" {
  log = log_of(
    sensors_on([0, 1]),
    180,
    _ => 0.0,
    (i, at) => if i == 0 {
      Point {}
    } else {
      Point { north: at * at / 2, east: (at * 7 + 13) % 60 * 10 }
    },
  )

  // The middle two are 420 and 450 north, and 290 and 300 east.
  expect linings(with_origin(log, 1, 0, 0))[1] == by(-0.435, -0.295)
}

test "anchors that share a source weigh as one" {
  places = [0.0, 0.2, 0.4, 2.2, 0.0]
  log = log_of(sensors_on([0, 0, 0, 1, 2]), 70, _ => 0.0, (i, _) => north(places[i]))
  expect linings(with_origin(log, 4, 0, 0))[4] == by(1.2, 0.0)
}

test "it takes nine rows in ten, whether the wild ones come together or apart" {
  is_together = each(true, false)
  for (wild, expected) in [(6, by(-80.0, 40.0)), (7, Lining.refused(:disagrees(53, 60)))] {
    rows = List.filled_by(wild, i => if is_together { 20 + i } else { 9 * i })
    found = linings(three((i, at) => if i == 1 and rows.has(at) { 50.0 } else { 0.0 }))
    expect found[1] == expected
    expect found[2] == by(-5.0, -12.0)
  }
}

test "only rows in which it votes beside an anchor count, and with none it has no vote anywhere" {
  expect linings(three((i, at) => if i == 2 and at < 59 { none } else { 0.0 }))[2]
    == by(-5.0, -12.0)
  late = three((i, at) => if i == 2 and at < 60 { none } else { 0.0 })
  apart = three((i, at) => if (i == 0 and at < 30) or (i == 2 and at >= 30) { none } else { 0.0 })
  for log in [late, apart] {
    lined = line_up(log, tolerance)
    expect lined.linings == [:anchor, by(-80.0, 40.0), :refused(:never_beside)]
    expect lined.log.rows.all(row => row.readings[2] is none)
  }

  expect linings(Log { ..late, minute: 1000 })[2] == by(-5.0, -12.0)
  expect linings(Log { ..with_gap(late, 100, 500), minute: 200_000 })[1] == :refused(:never_beside)
}

test "anchors that disagree line nobody up, even a sensor that would agree with each" {
  log = log_of(sensors_on([0, 1, 2]), 70, _ => 0.0, (i, _) => north([0.0, 4.0, 2.0][i]))
  expect linings(with_origin(log, 2, 9, 9))[2] == :refused(:anchors_differ)
  expect line_up(with_origin(log, 2, 9, 9), 4000).linings[2] == by(-9.0, -9.0)
}
