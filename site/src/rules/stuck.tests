import ./findings { Finding, findings }
import ./geometry { Mount }
import ./helpers { centered_log, log_of, north, tolerance }
import ./log { Log, Sensor }
import ./replay { replay }
import ./report { write_report }
import ./units { listed }
import ./wording

// The downloaded report, from its headline on, without its blank lines.
fn report_on(log: Log) -> List<Text> {
  instants = replay(log, tolerance)
  found = findings(instants, log.sensors.size, tolerance)
  lines = write_report("", log.sensors, instants, found, tolerance).lines()
  lines[4 + log.sensors.size..].filter(line => line != "").map(line => Text(line))
}

// The ship moves north by a tenth of a metre a second. The GPS follows it, and the others stop.
fn moving_off(seconds: Size, sonar_stops: Int, wire_stops: Int) -> Log {
  centered_log(seconds, (i, at) => F64(min(at, [at, sonar_stops, wire_stops][i])) / 10.0)
}

test "two frozen sensors that outvote a third are named, and listed" {
  expect report_on(moving_off(120, 20, 20)).join("\n") == """
    1 fault found, and 2 stretches can't be decided.
    00:00:20  GPS: Drifted, 9.9 m, for 1 min 39 s
    It slid north, at first by 6.00 m a minute, and was up to 9.9 m out. Outvoted from 00:00:51. The sensors that outvoted it were stuck: Sonar and Wire may have frozen.
    00:00:20  Sonar: May have frozen, for 1 min 39 s
    Its reading had stopped changing when it helped to outvote another sensor, and so had those of all that voted with it.
    00:00:20  Wire: May have frozen, for 1 min 39 s
    Its reading had stopped changing when it helped to outvote another sensor, and so had those of all that voted with it.
    """
}

test "sensors whose readings have never changed aren't stuck" {
  log = centered_log(120, (i, at) => if i == 0 { F64(max(at - 20, 0)) / 10.0 } else { 0.0 })
  expect report_on(log).join("\n") == """
    1 fault found.
    00:00:20  GPS: Drifted, 9.9 m, for 1 min 39 s
    It slid north, at first by 6.00 m a minute, and was up to 9.9 m out. Outvoted from 00:00:51.
    """
}

// What a sensor does for 15 seconds. One that works is at one of three places, 20 m apart, with a
// centimetre of noise.
type Place = Int where 0 <= it <= 2
type Spell = works(Place) | frozen | long_frozen | blank
type Spells = List<Spell> where it.size <= 5
type SourceNumber = Int where 0 <= it <= 4

const row_count = 90

// A sensor stays frozen after its last spell, so that logs often have several that are.
fn column(spells: [Spell]) -> List<F64?> {
  var readings = List<F64?>(), latest = 0.0
  for spell in spells {
    for _ in 0..(if spell == :long_frozen { 30 } else { 15 }) {
      if spell is :works(place) { latest = F64(place) * 20.0 + F64(readings.size % 2) / 100.0 }
      readings.push(if spell == :blank { none } else { latest })
    }
  }

  readings + List.filled(row_count, some(latest))
}

// The first and last rows of the reading that a sensor is stuck on, straight from the log.
fn stuck_rows(readings: [F64?], row: Int) -> (Int, Int)? {
  reading = try readings[row]
  changed = try readings[..row].find_last_where(it => it is some(other) and other != reading)
  first = changed + try readings[changed..].find(reading)
  end = row
    + (readings[row..].find_where(it => it is some(other) and other != reading)
      else readings.size - row)
  if row - first < 30 { return none }
  (first, try readings[..end].find_last_where(it => it == reading))
}

// The sensors of the sources that are wholly at one other place, if those sources are a majority.
fn majority_against(sources: [Int], readings: [F64?], suspect: Int) -> List<Int> {
  places = readings.map(reading => reading.map(it => (it / 20.0).round()))
  heard = List.filled_by(sources.size, i => i).filter(i => places[i] is not none)
  if not heard.has(suspect) { return [] }
  for place in [0.0, 1.0, 2.0] {
    voters = heard.filter(i => heard.all(j => sources[j] != sources[i] or places[j] == place))
    votes = Set.of(voters.map(i => sources[i])).size
    if places[suspect] != place and 2 * votes > Set.of(heard.map(i => sources[i])).size {
      return voters
    }
  }

  []
}

test "the report says so just when a sensor is blamed on the word of stuck sensors alone" (
  first_three: (Spells, Spells, Spells),
  more: List<(SourceNumber, Spells)>,
) {
  drawn = [(0, first_three.0), (1, first_three.1), (2, first_three.2)].list()
    + more[..min(more.size, 2)].map(((source, spells)) => (Int(source), spells))
  sources = drawn.map(it => it.0)
  columns = drawn.map(it => column(it.1)[..row_count].list())
  sensors = List.filled_by(drawn.size, i => Sensor {
    name: "S{i}",
    kind: :other,
    mount: Mount {},
    source: sources[i],
  })

  instants =
    replay(log_of(sensors, row_count, _ => 0.0, (i, at) => columns[i][at].map(north)), tolerance)
  found = findings(instants, sensors.size, tolerance)
  var suspected = Set<(Int, Int, Int)>()
  for finding in found {
    :fault(fault) = finding.event else continue
    var named = Set<Text>()
    for row in fault.caught..=fault.last {
      voters = majority_against(sources, columns.map(it => it[row]), fault.sensor)
      if voters.any(i => stuck_rows(columns[i], row) is none) { continue }
      for i in voters {
        (first, last) = stuck_rows(columns[i], row) else panic("they're all stuck")
        named.add(sensors[i].name)
        suspected.add((i, first, last))
      }
    }

    text = write_report("", sensors, instants, [finding], tolerance)
    if named.size == 0 {
      expect not text.contains("may have frozen")
    } else {
      expect text.contains(": {listed(named.keys().sorted())} may have frozen.")
    }
  }

  for (sensor, first, last) in suspected {
    listings = found.filter(it => it.sensors == [sensor] and it.rows.first == first)
    expect listings.count(it => wording.label(it) == "May have frozen" and it.rows.last == last)
      == if listings.any(it => wording.label(it) == "Froze") { 0 } else { 1 }
  }
}
