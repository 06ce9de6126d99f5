// The findings are compared with what was planted, which the rules never see.
import ./findings { Finding }
import ./helpers { findings_in }
import ./log { Log }
import ./simulator { Target, simulate }

fn kind(finding: Finding) -> Str {
  match finding.event {
    :fault(fault) => match fault.pattern {
      :froze => "froze"
      :jumped(_) => "jumped"
      :drifted(_) => "drifted"
      :strayed => "strayed"
    }
    :undecided(impasse, _) => impasse.name
    :maybe_frozen => "maybe frozen"
    :voted_stuck(_) => "voted stuck"
    :silent => "silent"
    :no_rows(_) => "no rows"
    :not_lined_up(_) => "not lined up"
  }
}

fn outline(log: Log) -> List<Text> {
  findings_in(log).map(it => "{it.sensors.map(sensor => "{sensor}").join("+")} {kind(it)}").sorted()
}

test "each incident shows what was planted, and nothing else" {
  expect outline(simulate(plan(:bad_night)))
    == ["0 drifted", "0+1+2 two_sources", "1 drifted", "1 jumped", "3 froze", "3 silent"]
  expect outline(simulate(plan(:turn))).is_empty()
  expect outline(simulate(plan(:frozen_wire))) == ["3 froze"]
  expect outline(simulate(plan(:shared_drift))) == ["0 drifted", "1 drifted"]
  expect outline(simulate(plan(:two_left))) == ["0+1+2 two_sources", "3 silent"]
}

test "two receivers that are wrongly taken as independent outvote a healthy sensor" {
  var log = simulate(plan(:two_left))
  log.sensors[1].source = 3
  expect outline(log) == ["2 drifted", "3 silent"]
}

test "a freeze on a calm night is only suspected" {
  expect outline(simulate(Plan { ..plan(:frozen_wire), gust: 0 })) == ["3 maybe frozen"]
}

type Start = Int where 60 <= it <= 800
type Metres = Int where 6 <= it <= 30
type Turn = Int where -360 <= it <= 360

fn only_findings(planted: Planted, turn: Turn, seed: u8) -> List<Finding> {
  gust = if planted.mishap == :freeze { planted.size } else { 0 }
  found =
    findings_in(simulate(Plan { planted: [planted], turn, gust, gust_start: planted.start, seed }))
  expect found.size == planted.target.last - planted.target.first + 1
  expect found.all(it => planted.target.first <= it.sensors[0] <= planted.target.last)
  found
}

test "a jump is found to the second, and sized to half a metre" (
  target: Target,
  start: Start,
  size: Metres,
  turn: Turn,
  seed: u8,
) {
  for found in only_findings(
    Planted { target, mishap: :jump, start, length: 60, size },
    turn,
    seed,
  ) {
    expect kind(found) == "jumped" and found.rows.first == start and found.rows.last == start + 59
    expect ((found.size() else 0) - size * 1000).abs() <= 500
  }
}

test "a freeze is found to the second" (
  target: Target,
  start: Start,
  size: Metres,
  turn: Turn,
  seed: u8,
) {
  for found in only_findings(
    Planted { target, mishap: :freeze, start, length: 300, size },
    turn,
    seed,
  ) {
    expect kind(found) == "froze" and found.rows.first == start and found.rows.last == start + 299
  }
}

test "a drift's onset is found to within the time that it takes to move half a metre" (
  target: Target,
  start: Start,
  size: Metres,
  turn: Turn,
  seed: u8,
) {
  for found in only_findings(
    Planted { target, mishap: :drift, start, length: 300, size },
    turn,
    seed,
  ) {
    expect kind(found) == "drifted" and (found.rows.first - start).abs() * size <= 150
    expect ((found.size() else 0) - size * 1000).abs() <= 1000
  }
}

// At second 226 each frozen receiver is just within the tolerance of one of the other two sensors.
test "a freeze that the ship passes close by isn't listed as undecided too" {
  planted = Planted { target: :both_gps, mishap: :freeze, start: 60, length: 300, size: 18 }
  expect only_findings(planted, 18, 155).map(it => Text(kind(it))) == ["froze", "froze"]
}
