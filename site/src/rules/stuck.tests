import ./findings { Finding, findings }
import ./helpers {
  labels, log_of, north, north_only, report_on, sensors_on, slowed, three_sensors, tolerance,
}
import ./lineup { line_up }
import ./log { Log, Sensor }
import ./replay { replay }
import ./report { write_report }
import ./units { listed }
import ./wording

// The ship moves north by a tenth of a metre a second. The GPS follows it, and the others stop
// at second 20.
fn moving_off() -> Log {
  north_only(120, (i, at) => F64(if i == 0 { at } else { min(at, 20) }) / 10.0)
}

test "two frozen sensors that outvote a third are named, and listed" {
  expect report_on(moving_off()).join("\n") == """
    1 fault found, and 2 stretches can't be decided.
    00:00:20  GPS: Drifted, 9.9 m, for 1 min 39 s
    It slid north, at first by 6.00 m a minute, and was up to 9.9 m out. Outvoted from 00:00:51. The sensors that outvoted it were stuck: Sonar and Wire may have frozen.
    00:00:20  Sonar: May have frozen, for 1 min 39 s
    Its reading had stopped changing when it helped to outvote another sensor, and so had those of all that voted with it.
    00:00:20  Wire: May have frozen, for 1 min 39 s
    Its reading had stopped changing when it helped to outvote another sensor, and so had those of all that voted with it.
    """
}

test "sensors whose readings have never changed aren't stuck" {
  log = north_only(120, (i, at) => if i == 0 { F64(max(at - 20, 0)) / 10.0 } else { 0.0 })
  expect report_on(log).join("\n") == """
    1 fault found.
    00:00:20  GPS: Drifted, 9.9 m, for 1 min 39 s
    It slid north, at first by 6.00 m a minute, and was up to 9.9 m out. Outvoted from 00:00:51.
    """
}

fn has_warning(log: Log) -> Bool { report_on(log).any(line => line.contains("may have frozen")) }

test "the warning waits until the last of the voters has been still for 30 seconds" {
  [before, after] = [56, 57].map(seconds => north_only(seconds, (i, at) => match i {
    0 => if at < 40 { 0.0 } else { 9.0 }
    else => F64(min(at, if i == 1 { 20 } else { 26 })) / 100.0
  })) else panic("there are two logs")

  expect labels(before) == ["GPS Jumped 40-55"] and not has_warning(before)
  expect labels(after)
    == ["Sonar May have frozen 20-56", "Wire May have frozen 26-56", "GPS Jumped 40-56"]
  expect has_warning(after)
}

test "one voter that's still working is enough to leave the warning out" {
  log = north_only(90, (i, at) => match i {
    0 => if at < 60 { 0.0 } else { 9.0 }
    1 => F64(min(at, 5)) / 100.0
    else => F64(at % 2) / 100.0
  })

  expect labels(log) == ["GPS Jumped 60-89"] and not has_warning(log)
}

test "a sensor that starts late, and never changes, isn't stuck" {
  var log = moving_off()
  for at in 0..20 { log.rows[at].readings[1] = none }
  expect labels(log).count(label => label.starts_with("GPS Drifted")) == 1 and not has_warning(log)
}

test "a slow sensor is stuck across the blanks between its readings" {
  log = slowed(moving_off(), 1, 5, false)
  expect labels(log).filter(label => not label.starts_with("GPS"))
    == ["Sonar May have frozen 20-119", "Wire May have frozen 20-119"]
}

test "a reading that's already listed as a freeze or a possible one isn't listed again" {
  // The wire stops at second 10. The ship goes out by `reach` and back, and then the sonar stops.
  for (reach, wire) in [(1.0, "Wire May have frozen 10-199"), (6.0, "Wire Froze 10-199")] {
    log = north_only(200, (i, at) => {
      seen = min(at, [at, 100, 10][i])
      out_and_back = reach * F64(max(0, 40 - (seen - 50).abs())) / 40.0
      out_and_back + F64(seen % 2) / 100.0 + if seen >= 150 { 9.0 } else { 0.0 }
    })

    expect labels(log) == [wire, "Sonar May have frozen 100-199", "GPS Jumped 150-199"]
    expect report_on(log).any(line => line.ends_with("Sonar and Wire may have frozen."))
  }
}

test "a stuck sensor's caption starts after its own fault's, so that both can be read" {
  log = north_only(90, (i, at) => if at >= [90, 20, 40][i] { 9.0 } else { 0.0 })
  instants = replay(log, tolerance)
  sonar = findings(instants, line_up(log, tolerance), tolerance).filter(it => it.sensors == [1])
  expect sonar.map(it => (it.rows.first, it.rows.last)) == [(20, 39), (20, 89)]
  expect sonar.map(it => it.witnessed_rows(instants).first) == [20, 40]
}

test "a working sensor outside the majority doesn't vouch for it" {
  sensors = List.filled_by(5, i => Sensor { ..three_sensors[0], name: "S{i}", source: i })
  log = log_of(
    sensors,
    60,
    _ => 0.0,
    (i, at) => match i {
      3 | 4 if at >= 40 => north(F64(i) * 9.0 + F64(at % 2) / 100.0)
      else => north(F64(min(at, 5)) / 100.0)
    },
  )

  expect report_on(log).count(line => line.ends_with("S0, S1 and S2 may have frozen.")) == 2
  expect labels(log).count(label => label.ends_with("May have frozen 5-59")) == 3
}

// What a sensor does for 15 seconds. One that works is at one of three places, 20 m apart, with a
// centimetre of noise.
type Place = Int where 0 <= it <= 2
type Spell = works(Place) | frozen | long_frozen | blank
type Spells = List<Spell> where it.size <= 5
type SourceNumber = Int where 0 <= it <= 4

const row_count = 90

// A sensor stays frozen after its last spell, so that logs often have several that are.
fn column(spells: [Spell]) -> List<F64?> {
  var readings = List<F64?>(), latest = 0.0
  for spell in spells {
    for _ in 0..(if spell == :long_frozen { 30 } else { 15 }) {
      if spell is :works(place) { latest = F64(place) * 20.0 + F64(readings.size % 2) / 100.0 }
      readings.push(if spell == :blank { none } else { latest })
    }
  }

  readings + List.filled(row_count, some(latest))
}

// The first and last rows of the reading that a sensor is stuck on, straight from the log.
fn stuck_rows(readings: [F64?], row: Int) -> (Int, Int)? {
  reading = try readings[row]
  changed = try readings[..row].find_last_where(it => it is some(other) and other != reading)
  first = changed + try readings[changed..].find(reading)
  end = row
    + (readings[row..].find_where(it => it is some(other) and other != reading)
      else readings.size - row)
  if row - first < 30 { return none }
  (first, try readings[..end].find_last_where(it => it == reading))
}

// The sensors of the sources that are wholly at one other place, if those sources are a majority.
fn majority_against(sources: [Int], readings: [F64?], suspect: Int) -> List<Int> {
  places = readings.map(reading => reading.map(it => (it / 20.0).round()))
  heard = List.filled_by(sources.size, i => i).filter(i => places[i] is not none)
  if not heard.has(suspect) { return [] }
  for place in [0.0, 1.0, 2.0] {
    voters = heard.filter(i => heard.all(j => sources[j] != sources[i] or places[j] == place))
    votes = Set.of(voters.map(i => sources[i])).size
    if places[suspect] != place and 2 * votes > Set.of(heard.map(i => sources[i])).size {
      return voters
    }
  }

  []
}

test "the report says so just when a sensor is blamed on the word of stuck sensors alone" (
  first_three: (Spells, Spells, Spells),
  more: List<(SourceNumber, Spells)>,
) {
  drawn = [(0, first_three.0), (1, first_three.1), (2, first_three.2)].list()
    + more[..min(more.size, 2)].map(((source, spells)) => (Int(source), spells))
  sources = drawn.map(it => it.0)
  columns = drawn.map(it => column(it.1)[..row_count].list())
  sensors = sensors_on(sources)
  log = log_of(sensors, row_count, _ => 0.0, (i, at) => columns[i][at].map(north))
  instants = replay(log, tolerance)
  found = findings(instants, line_up(log, tolerance), tolerance)
  var suspected = Set<(Int, Int, Int)>()
  for finding in found {
    :fault(fault) = finding.event else continue
    var named = Set<Text>()
    for row in fault.caught..=fault.last {
      voters = majority_against(sources, columns.map(it => it[row]), fault.sensor)
      if voters.any(i => stuck_rows(columns[i], row) is none) { continue }
      for i in voters {
        (first, last) = stuck_rows(columns[i], row) else panic("they're all stuck")
        named.add(sensors[i].name)
        suspected.add((i, first, last))
      }
    }

    text = write_report("", line_up(log, tolerance), instants, [finding], tolerance, 0)
    if named.size == 0 {
      expect not text.contains("may have frozen")
    } else {
      expect text.contains(": {listed(named.keys().sorted())} may have frozen.")
    }
  }

  for (sensor, first, last) in suspected {
    listings = found.filter(it => it.sensors == [sensor] and it.rows.first == first)
    expect listings.count(it => wording.label(it) == "May have frozen" and it.rows.last == last)
      == if listings.any(it => wording.label(it) == "Froze") { 0 } else { 1 }
  }
}
