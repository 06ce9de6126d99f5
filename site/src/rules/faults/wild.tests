// Wild fixes, alone and among a sensor's lasting faults.
import random
import ../geometry { Point }
import ../helpers {
  east, findings_in, mounted_together, north, report_on, report_rows, slowed, sonar_log, with_noise,
  without_rows,
}
import ../log { Log }
import ../wording

fn drift(at: Int) -> Point { north(F64(max(at - 200, 0)) / 60.0) }

// Sonar drifts north, and is also 20 m east in these seconds.
fn drifting(wild: List<Int>) -> Log {
  sonar_log(900, at => drift(at).plus(east(if wild.has(at) { 20.0 } else { 0.0 })))
}

const drift_row = "00:03:20  Sonar: Drifted, 11.7 m, for 11 min 39 s"

test "wild fixes before a drift is caught have their own rows, and leave its row as it was" {
  expect report_rows(drifting([])) == [drift_row]
  expect report_rows(drifting([300])) == [drift_row, "00:05:00  Sonar: Jumped, 20.0 m, for 1 s"]
  expect report_rows(drifting([250, 350])) == [
    drift_row,
    "00:04:10  Sonar: Jumped, 20.0 m, for 1 s",
    "00:05:50  Sonar: Jumped, 20.0 m, for 1 s",
  ]
}

test "one after that only counts toward how far out the sensor got" {
  expect report_on(drifting([600]))[1..] == [
    drift_row,
    "It slid north, at first by 1.00 m a minute, and was up to 11.7 m out. With wild fixes, it was up to 21.1 m out. Outvoted from 00:06:21.",
  ]
}

test "so do two in a row that disagree with each other" {
  log = sonar_log(900, at => drift(at).plus(east(match at {
    600 => 20.0
    601 => -20.0
    else => 0.0
  })))

  expect report_rows(log) == [drift_row]
  expect report_on(log)[2].contains(" With wild fixes, it was up to 21.1 m out. ")
}

test "and so does one inside a lasting jump" {
  log = sonar_log(300, at => match at {
    150 => Point.from_metres(7.0, 24.0)
    100..=199 => north(7.0)
    else => Point {}
  })

  expect report_on(log)[1..] == [
    "00:01:40  Sonar: Jumped, 7.0 m, for 1 min 40 s",
    "It stepped 7.0 m north, and was up to 7.0 m out. With wild fixes, it was up to 25.0 m out. Outvoted from 00:01:40.",
  ]
}

test "a wild fix just after a gap or a silence strayed" {
  var log = sonar_log(300, at => east(if at == 130 { 20.0 } else { 0.0 }))
  strayed = "00:02:10  Sonar: Strayed, 20.0 m, for 1 s"
  expect report_rows(without_rows(log, 100, 129)) == ["00:01:40  No rows, for 30 s", strayed]
  for edit row in log.rows[100..130] { row.readings[1] = none }
  expect report_rows(log) == ["00:01:40  Sonar: Silent, for 30 s", strayed]
}

test "with noise and one wild fix in a hundred, the drift is right in 95 logs of 100" {
  var rng = random.new(1), right = 0
  for seed in 100..200 {
    var log = with_noise(drifting([]), seed, 0.1)
    for edit row in log.rows {
      if rng.below(100) > 0 { continue }
      row.readings[1] =
        row.readings[1]?.plus(Point.toward(360.0 * rng.float(), 8.0 + 22.0 * rng.float()))
    }

    [found] = findings_in(log)
        .filter(it => it.event is :fault(fault) and fault.pattern is :drifted(_))
      else continue
    is_whole = (found.rows.first - 200).abs() <= 30 and found.rows.last == 899
    if is_whole and ((found.size() else 0) - 11_700).abs() <= 500 { right += 1 }
  }

  expect right >= 95
}

test "wild fixes within 10 seconds are one jump, with the step at its onset" {
  second = each(20.0, -20.0)
  log = sonar_log(300, at => north(match at {
    100 => 20.0
    108 => second
    else => 0.0
  }))

  expect report_on(log)[1..] == [
    "00:01:40  Sonar: Jumped, 20.0 m, for 9 s",
    "It stepped 20.0 m north, and was up to 20.0 m out. Outvoted from 00:01:40.",
  ]
}

test "they share a row at 10 seconds apart, and have one each at 11" {
  expect report_rows(sonar_log(300, at => north(if at is 100 | 110 { 20.0 } else { 0.0 })))
    == ["00:01:40  Sonar: Jumped, 20.0 m, for 11 s"]
  expect report_rows(sonar_log(300, at => north(if at is 100 | 111 { 20.0 } else { 0.0 })))
    == ["00:01:40  Sonar: Jumped, 20.0 m, for 1 s", "00:01:51  Sonar: Jumped, 20.0 m, for 1 s"]
}

test "a lasting jump soon after a wild fix has its own row" {
  log = sonar_log(300, at => match at {
    100 => east(20.0)
    108..=199 => north(7.0)
    else => Point {}
  })

  expect report_on(log)[1..] == [
    "00:01:40  Sonar: Jumped, 20.0 m, for 1 s",
    "It stepped 20.0 m east, and was up to 20.0 m out. Outvoted from 00:01:40.",
    "00:01:48  Sonar: Jumped, 7.0 m, for 1 min 32 s",
    "It stepped 7.0 m north, and was up to 7.0 m out. Outvoted from 00:01:48.",
  ]
}

type Mishap = jump | drift | freeze
type Metres = Int where 8 <= it <= 30
type Nth = Int where 1 <= it <= 145
type Pace = Int where 1 <= it <= 4

// It's in the sensor's nth reading, if none is beside it.
data Wild { nth: Nth, size: Metres, bearing: u8 }

fn Wild.step(self) -> Point { Point.toward(F64(@bearing) * 1.5, F64(@size)) }

// Sonar has a fault from second 120 to the end, on a ship that creeps east.
fn faulty(mishap: Mishap, size: Metres) -> Log {
  mounted_together(600, (i, at) => {
    (gone, is_wrong) = (F64(size * max(at - 120, 0)) / 480.0, i == 1 and at >= 120)
    creep = Point { east: if is_wrong and mishap == :freeze { 120 } else { at } }
    some(creep.plus(north(match mishap {
      :jump if is_wrong => F64(size)
      :drift if is_wrong => gone
      :freeze if i != 1 => gone
      else => 0.0
    })))
  })
}

// The lasting findings, each with its kind, its onset and its size in millimetres.
fn lasting(log: Log) -> List<(Text, Int, Int)> {
  findings_in(log)
    .filter(it => it.rows.last - it.rows.first > 200 or it.event == :maybe_frozen)
    .map(it => (Text(wording.label(it)), it.rows.first, it.size() else 0))
}

test "wild fixes never hide a lasting fault, or change its kind, onset or size" (
  mishap: Mishap,
  size: Metres,
  pace: Pace,
  repeats: Bool,
  drawn: List<Wild>,
) {
  var log = faulty(mishap, size), seconds = List<Int>()
  [(kind, onset, length)] =
    lasting(slowed(log, 1, pace, repeats)) else panic("there should be one fault")
  for wild in drawn {
    // A reading beside the fault's onset, or beside another wild one, isn't a lone one.
    at = wild.nth * 4 / pace * pace
    if (seconds + [120]).any(other => (at - other).abs() <= 2 * pace) { continue }
    seconds.push(at)
    log.rows[at].readings[1] = log.rows[at].readings[1]?.plus(wild.step())
  }

  log = slowed(log, 1, pace, repeats)
  expect lasting(log).map(it => it.0) == [kind]
  expect (lasting(log)[0].1 - onset).abs() <= 1 and (lasting(log)[0].2 - length).abs() <= 100
}

type Apart = Int where 2 <= it <= 15
type Rows = Int where 1 <= it <= 4

// Sonar is out for a few rows at a time, and right for at least two in between.
test "among brief jumps, each row is a jump with the size and direction of the step at its onset" (
  blips: List<(Apart, Rows, Metres, u8)>,
) {
  var errors = List.filled(40, Point {})
  for (apart, rows, size, bearing) in blips {
    errors += List.filled(rows, Point.toward(F64(bearing) * 1.5, F64(size)))
      + List.filled(apart, Point {})
  }

  log = mounted_together(
    errors.size,
    (i, at) => Point { east: at }.plus(if i == 1 { errors[at] } else { Point {} }),
  )
  found = findings_in(log)
  expect found.is_empty() == blips.is_empty()
  for it in found {
    :fault(fault) = it.event else panic("there should only be faults")
    expect errors[fault.onset - 1] == Point {}
    expect fault.pattern is :jumped(step) and step.minus(errors[fault.onset]).is_within(50)
  }
}
