// Wild fixes, alone and among a sensor's lasting faults.
import random
import ./geometry { Point }
import ./helpers { east, findings_in, north, plain_log, report_on, report_rows }
import ./log { Log }

fn sonar_log(seconds: Size, error: fn(Int) -> Point) -> Log {
  plain_log(seconds, (i, at) => if i == 1 { error(at) } else { Point {} })
}

fn drift(at: Int) -> Point { north(F64(max(at - 200, 0)) / 60.0) }

// Sonar drifts north, and is also 20 m east in these seconds.
fn drifting(wild: List<Int>) -> Log {
  sonar_log(900, at => drift(at).plus(east(if wild.has(at) { 20.0 } else { 0.0 })))
}

const drift_row = "00:03:20  Sonar: Drifted, 11.7 m, for 11 min 39 s"

test "wild fixes before a drift is caught have their own rows, and leave its row as it was" {
  expect report_rows(drifting([])) == [drift_row]
  expect report_rows(drifting([300])) == [drift_row, "00:05:00  Sonar: Jumped, 20.0 m, for 1 s"]
  expect report_rows(drifting([250, 350])) == [
    drift_row,
    "00:04:10  Sonar: Jumped, 20.0 m, for 1 s",
    "00:05:50  Sonar: Jumped, 20.0 m, for 1 s",
  ]
}

test "one after that only counts toward how far out the sensor got" {
  expect report_on(drifting([600]))[1..] == [
    drift_row,
    "It slid north, at first by 1.00 m a minute, and was up to 11.7 m out. With wild fixes, it was up to 21.1 m out. Outvoted from 00:06:21.",
  ]
}

test "with noise and one wild fix in a hundred, the drift is right in 95 logs of 100" {
  var rng = random.new(1), right = 0
  for _ in 0..100 {
    var log = drifting([])
    for edit row in log.rows {
      for edit reading in row.readings {
        reading = reading?.plus(Point.from_metres(0.1 * rng.normal(), 0.1 * rng.normal()))
      }

      if rng.below(100) > 0 { continue }
      row.readings[1] =
        row.readings[1]?.plus(Point.toward(360.0 * rng.float(), 8.0 + 22.0 * rng.float()))
    }

    [found] = findings_in(log)
        .filter(it => it.event is :fault(fault) and fault.pattern is :drifted(_))
      else continue
    is_whole = (found.rows.first - 200).abs() <= 30 and found.rows.last == 899
    if is_whole and ((found.size() else 0) - 11_700).abs() <= 500 { right += 1 }
  }

  expect right >= 95
}

test "wild fixes within 10 seconds are one jump, with the step at its onset" {
  second = each(20.0, -20.0)
  log = sonar_log(300, at => north(match at {
    100 => 20.0
    108 => second
    else => 0.0
  }))

  expect report_on(log)[1..] == [
    "00:01:40  Sonar: Jumped, 20.0 m, for 9 s",
    "It stepped 20.0 m north, and was up to 20.0 m out. Outvoted from 00:01:40.",
  ]
}

test "a lasting jump soon after a wild fix has its own row" {
  log = sonar_log(300, at => match at {
    100 => east(20.0)
    108..=199 => north(7.0)
    else => Point {}
  })

  expect report_on(log)[1..] == [
    "00:01:40  Sonar: Jumped, 20.0 m, for 1 s",
    "It stepped 20.0 m east, and was up to 20.0 m out. Outvoted from 00:01:40.",
    "00:01:48  Sonar: Jumped, 7.0 m, for 1 min 32 s",
    "It stepped 7.0 m north, and was up to 7.0 m out. Outvoted from 00:01:48.",
  ]
}
