import ./helpers { centered_log, labels }
import ./log { Log }

// The sonar reads every 10 seconds, and its last reading is `last`, at second 50. `others` says
// where each of the other two puts the ship, that many seconds later.
fn ending(last: F64, others: fn(Int, Int) -> F64?) -> Log {
  centered_log(60, (i, at) => match i {
    1 if at % 10 != 0 => none
    1 => if at == 50 { last } else { F64(at) / 1000.0 }
    else => if at < 50 { 0.0 } else { others(i, at - 50) }
  })
}

test "a slow sensor isn't blamed when the ship sets off after its last reading" {
  expect labels(ending(0.05, (_, age) => 0.5 * F64(age))) == []
}
