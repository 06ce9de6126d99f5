import random
import ./helpers {
  findings_in, labels, log_of, north, north_only, report_on, rounded, sensors_on, three_sensors,
  tolerance, with_gap, with_origin,
}
import ./log { Frame }
import ./reading { read_log }
import ./recorded { metres_header, text_of, three_lines }
import ./writing { write_log }

// Sonar and Wire have their own origins. `place` is where each truly puts the ship.
fn three(place: fn(Int, Int) -> F64?) -> Log {
  with_origin(with_origin(north_only(180, place), 1, 80, -40), 2, 5, 12)
}

fn linings(log: Log) -> List<Lining> { line_up(log, tolerance).linings }

fn by(ahead: F64, aside: F64) -> Lining { :shifted(Point.from_metres(ahead, aside)) }

test "each sensor with its own origin gets one shift, which a fault after the minute doesn't change" {
  place = north_only(180, (i, at) => if i == 1 and at >= 60 { 8.0 } else { 0.0 })
  lined = line_up(three((i, at) => if i == 1 and at >= 60 { 8.0 } else { 0.0 }), tolerance)
  expect lined.linings == [:anchor, by(-80.0, 40.0), by(-5.0, -12.0)]
  expect lined.log.rows == place.rows
}

test "with no other anchor, the first sensor is one" {
  expect linings(with_origin(three((_, _) => 0.0), 0, 100, 0))
    == [:anchor, by(20.0, 40.0), by(95.0, -12.0)]
}

test "the shift is the median of the minute's differences, north and east apart" {
  log = log_of(
    sensors_on([0, 1]),
    180,
    _ => 0.0,
    (i, at) => if i == 0 {
      Point {}
    } else {
      Point { north: at * at / 2, east: (at * 7 + 13) % 60 * 10 }
    },
  )

  // The middle two are 420 and 450 north, and 290 and 300 east.
  expect linings(with_origin(log, 1, 0, 0))[1] == by(-0.435, -0.295)
}

test "anchors that share a source weigh as one" {
  places = [0.0, 0.2, 0.4, 2.2, 0.0]
  log = log_of(sensors_on([0, 0, 0, 1, 2]), 70, _ => 0.0, (i, _) => north(places[i]))
  expect linings(with_origin(log, 4, 0, 0))[4] == by(1.2, 0.0)
}

test "it takes nine rows in ten, whether the wild ones come together or apart" {
  is_together = each(true, false)
  for (wild, expected) in [(6, by(-80.0, 40.0)), (7, Lining.refused(:disagrees(53, 60)))] {
    rows = List.filled_by(wild, i => if is_together { 20 + i } else { 9 * i })
    found = linings(three((i, at) => if i == 1 and rows.has(at) { 50.0 } else { 0.0 }))
    expect found[1] == expected
    expect found[2] == by(-5.0, -12.0)
  }
}

test "only rows in which it votes beside an anchor count, and with none it has no vote anywhere" {
  expect linings(three((i, at) => if i == 2 and at < 59 { none } else { 0.0 }))[2]
    == by(-5.0, -12.0)
  late = three((i, at) => if i == 2 and at < 60 { none } else { 0.0 })
  apart = three((i, at) => if (i == 0 and at < 30) or (i == 2 and at >= 30) { none } else { 0.0 })
  for log in [late, apart] {
    lined = line_up(log, tolerance)
    expect lined.linings == [:anchor, by(-80.0, 40.0), :refused(:never_beside)]
    expect lined.log.rows.all(row => row.readings[2] is none)
  }

  expect linings(Log { ..late, minute: 1000 })[2] == by(-5.0, -12.0)
  expect linings(Log { ..with_gap(late, 100, 500), minute: 200_000 })[1] == :refused(:never_beside)
}

test "anchors that disagree line nobody up, even a sensor that would agree with each" {
  log = log_of(sensors_on([0, 1, 2]), 70, _ => 0.0, (i, _) => north([0.0, 4.0, 2.0][i]))
  expect linings(with_origin(log, 2, 9, 9))[2] == :refused(:anchors_differ)
  expect line_up(with_origin(log, 2, 9, 9), 4000).linings[2] == by(-9.0, -9.0)
}

// The written report from its headline on, without the sentence under each finding.
fn summary(log: Log) -> List<Text> { report_on(log).filter(line => not line.starts_with("It ")) }

fn on_a_map(origins: Str) -> Log {
  read_log(text_of("{three_lines}\n{origins}\n{metres_header}", at => {
    sonar = if at == 10 { 130 } else if at >= 100 { 88 } else { 80 }
    "0, 6512000, 431000, {sonar}, -40, 5, 12"
  }))
}

test "the report gives the minute and each shift, and finds faults in and after the minute" {
  expect summary(on_a_map("origin, Sonar\norigin, Wire")) == [
    "2 faults found.",
    "Sonar and Wire were lined up in the minute from 00:00:00, against GPS. An error already present then can't be seen.",
    "Sonar is shifted 6511920 m north and 431040 m east.",
    "Wire is shifted 6511995 m north and 430988 m east.",
    "00:00:10  Sonar: Jumped, 50.0 m, for 1 s",
    "00:01:40  Sonar: Jumped, 8.0 m, for 1 min 19 s",
  ]
  expect labels(on_a_map("")) == ["GPS, Sonar and Wire Undecided 0-179"]
}

test "a sensor that isn't lined up is listed over the whole log, with the reason, and isn't silent" {
  expect report_on(three((i, at) => if i == 1 and at >= 20 { 8.0 } else { 0.0 })) == [
    "No sensor is blamed, and 1 stretch can't be decided.",
    "Wire was lined up in the minute from 00:00:00, against GPS. An error already present then can't be seen.",
    "Wire is shifted -5 m north and -12 m east.",
    "00:00:00  Sonar: Not lined up, for 2 min 59 s",
    "Once shifted, it agrees with GPS in only 40 of 60 rows of the trusted minute, and it takes nine in ten. So it has no vote anywhere. Choose another minute: pick its start, and then Line up here.",
  ]

  late = three((i, at) => if i == 2 and at < 90 { none } else { 0.0 })
  expect labels(late) == ["Wire Not lined up 0-179"]
  expect labels(Log { ..late, minute: 90_000 }) == ["Wire Silent 0-89"]
}

type Metres = Int where -90_000_000 <= it <= 90_000_000
data Spell { sensor: u8, from: u8, length: u8, error: i16?, is_drift: Bool }

// Sensors that scatter, in whole metres or not, and that go wrong or silent in these spells.
fn drawn_log(spells: [Spell], is_whole: Bool, rate: i8, seed: u8) -> Log {
  var rng = random.new(seed)
  sensors = three_sensors + [Sensor { ..three_sensors[0], name: "GPS 2" }]
  var log = log_of(
    sensors,
    150,
    at => F64(at * rate / 50).floor_mod(360.0),
    (_, _) => Point.from_metres(rng.normal() * 0.3, rng.normal() * 0.3),
  )
  for it in spells[..min(spells.size, 4)] {
    for at in Int(it.from)..min(150, Int(it.from) + it.length) {
      edit reading = log.rows[at].readings[it.sensor % 4]
      error = it.error.map(size => if it.is_drift {
        Int(size) * (at - it.from) / it.length
      } else {
        Int(size)
      })

      reading = error.map(size => reading?.plus(Point { north: size })) else none
    }
  }

  if is_whole { rounded(log, [0, 1, 2, 3]) } else { log }
}

test "moving a sensor's own origin by whole metres never changes a finding" (
  spells: List<Spell>,
  is_whole: Bool,
  rate: i8,
  seed: u8,
  anchors: u8,
  moved: u8,
  step: (Metres, Metres),
) {
  set_time_limit(120s)
  var log = drawn_log(spells, is_whole, rate, seed)
  for i in Int(anchors % 4)..4 { log = with_origin(log, i, 0, 0) }
  sensor = max(Int(anchors % 4), Int(moved % 4))
  expect findings_in(with_origin(log, sensor, step.0, step.1)) == findings_in(log)
}

type Cell = blank | near(i8) | lowest | highest | lost

fn Cell.text(self, is_degrees: Bool) -> Text {
  match self {
    :blank => ","
    :near(n) if is_degrees => "{58.5 + F64(n) / 3e6},00154.{(Int(n).abs() / 40).zero_pad(3)}E"
    :near(n) => "{F64(n) / 30.0},{n % 2}"
    :lowest => if is_degrees { "-90,-180" } else { "-1e8,-1e8" }
    :highest => if is_degrees { "-58.5,-178.1" } else { "1e8,1e8" }
    :lost => "0,0"
  }
}

data Drawn { frame: Frame, source: u8, forward: i8 }

test "any log is reported on with no panic, and its download gets the same shifts and findings" (
  four: (Drawn, Drawn, Drawn, Drawn),
  rows: List<(u8, u8, Cell, Cell, Cell, Cell)>,
  picked: u8,
) {
  drawn = [four.0, four.1, four.2, four.3]
  var text = "", header = "time,heading", now = 0.0
  for i, it in drawn {
    text.add(
      "sensor,S{i},other,{it.forward},0\n{if it.frame == :own_origin { "origin,S{i}\n" } else { "" }}"
    )
    header.add(
      if it.frame == :degrees { ",S{i} latitude,S{i} longitude" } else { ",S{i} north,S{i} east" }
    )
  }

  text.add(header)
  for (wait, heading, a, b, c, d) in rows {
    now += 0.001 + (F64(wait) / 50.0).powi(3)
    text.add("\n{now},{heading}")
    for i, cell in [a, b, c, d] { text.add(",{cell.text(drawn[i].frame == :degrees)}") }
  }

  if rows.size < 2 { return }
  var log = read_log(text)
  log.minute = log.rows[picked % log.rows.size].time
  for i, it in drawn { log.sensors[i].source = it.source % 4 }
  expect report_on(read_log(write_log(log))) == report_on(log)
}

test "a shift doesn't depend on the sources' letters, which a download may change" {
  log = log_of(sensors_on([0, 1, 2]), 9, _ => 0.0, (i, _) => Point { north: i % 2 })
  swapped = Log { ..log, sensors: sensors_on([1, 0, 2]) }
  expect linings(with_origin(swapped, 2, 0, 0)) == linings(with_origin(log, 2, 0, 0))
}
