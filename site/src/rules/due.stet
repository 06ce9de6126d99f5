// Says in which rows a sensor has a vote, when its column has blanks between its readings.
import ./geometry { Point }
import ./log { Row, second, waits_between }
import ./median { is_lower_median, lower_median }

// No reading stands over blanks for longer than this.
pub const longest_hold = 10 * second

// A healthy sensor that reads that seldom may also miss a reading. It never goes longer without
// one.
pub const longest_pause = 2 * longest_hold

// For each row, the row whose reading stands for it. A reading stands over blanks until the next is
// due, or until it comes if that's only a little late.
pub fn stated_rows(rows: [Row], sensor: Int) -> List<Int?> {
  claim result.size == rows.size
  claim every at, stated in result { (stated is not none) == has_vote(rows, sensor, at) }

  // It's always the sensor's latest reading, and is never more than 10 seconds old.
  claim every at, stated in result {
    if stated is some(row) {
      is_latest(rows, sensor, row, at) and rows[at].time - rows[row].time <= 10_000
    }
  }

  var filled = List<Int>()
  for at, row in rows {
    invariant filled == reading_rows(rows, sensor, at)
    invariant are_readings(rows, sensor, filled, at)

    if row.readings[sensor] is not none { filled.push(at) }
  }

  habit = habit_of(rows, filled)
  var stated: List<Int?> = List.filled(filled.first() else rows.size, none)
  for i, read_at in filled {
    invariant stated.size == (filled.get(i) else rows.size)
    invariant every at, it in stated { is_stated(rows, sensor, filled, at, it) }

    next = filled.get(i + 1)
    wait = next.map(at => rows[at].time - rows[read_at].time)
    for at in read_at..(next else rows.size) {
      invariant stated.size == at
      invariant every earlier, it in stated { is_stated(rows, sensor, filled, earlier, it) }

      age = rows[at].time - rows[read_at].time
      is_standing = at == read_at or (habit is some(it) and it.lets_stand(age, wait))
      prove is_standing == stands(rows, filled, i, at)
      stated.push(if is_standing { read_at } else { none })
    }
  }

  stated
}

// A sensor that has no blanks while it keeps its pace is due in every row, even an early one.
data Habit { usual_wait: Int, skips_rows: Bool }

// `filled` has the rows in which the sensor reads.
fn habit_of(rows: [Row], filled: [Int]) -> Habit? {
  claim (result is none) == (filled.size < 2)
  claim if result is some(habit) {
    habit.usual_wait == usual_wait(rows, filled) and habit.skips_rows == skips_rows(rows, filled)
  }

  waits = waits_between(filled.map(at => rows[at].time))
  prove waits == waits_of(rows, filled)
  usual = try lower_median(waits)
  prove usual == usual_wait(rows, filled) by {
    prove every wait in waits {
      if is_lower_median(waits, wait) { wait == usual }
    }
  }

  for i, wait in waits {
    if wait <= usual and filled[i + 1] > filled[i] + 1 {
      return Habit { usual_wait: usual, skips_rows: true }
    }
  }

  Habit { usual_wait: usual, skips_rows: false }
}

// `wait` is from this reading to the next, if there is one.
fn Habit.lets_stand(self, age: Int, wait: Int?) -> Bool {
  is_next_in_time = wait is some(it) and it <= min(longest_hold, @usual_wait * 3 / 2)
  is_due = not @skips_rows or age >= @usual_wait
  age <= longest_hold and (is_next_in_time or not is_due)
}

// The rest of this file is the rule as README.md gives it, for the claims above.

pub spec fn has_vote(rows: [Row], sensor: Int, at: Int) -> Bool {
  filled = reading_rows(rows, sensor, rows.size)
  any i in 0..filled.size { stands(rows, filled, i, at) }
}

// Whether a sensor's ith reading gives it a vote in the row `at`.
spec fn stands(rows: [Row], filled: [Int], i: Int, at: Int) -> Bool {
  if not (0 <= i < filled.size and filled[i] <= at < (filled.get(i + 1) else rows.size)) {
    return false
  }

  if at == filled[i] { return true }
  age = time_of(rows, at) - time_of(rows, filled[i])
  if filled.size < 2 or age > 10_000 { return false }
  usual = usual_wait(rows, filled)
  comes_in_time =
    waits_of(rows, filled).get(i) is some(wait) and wait <= 10_000 and wait <= usual * 3 / 2
  comes_in_time or (age < usual and skips_rows(rows, filled))
}

spec fn usual_wait(rows: [Row], filled: [Int]) -> Int {
  waits = waits_of(rows, filled)
  waits.first_where(wait => is_lower_median(waits, wait)) else 0
}

spec fn skips_rows(rows: [Row], filled: [Int]) -> Bool {
  any i in 1..filled.size {
    filled[i] > filled[i - 1] + 1 and waits_of(rows, filled)[i - 1] <= usual_wait(rows, filled)
  }
}

spec fn waits_of(rows: [Row], filled: [Int]) -> [Int] {
  range_list(1, filled.size)
    .map(i => time_of(rows, filled.get(i) else 0) - time_of(rows, filled.get(i - 1) else 0))
}

spec fn time_of(rows: [Row], at: Int) -> Int { rows.get(at)?.time else 0 }

spec fn reading_rows(rows: [Row], sensor: Int, end: Int) -> [Int] {
  range_list(0, end).filter(at => reads(rows, sensor, at))
}

pub spec fn reads(rows: [Row], sensor: Int, at: Int) -> Bool {
  reading_at(rows, sensor, at) is not none
}

pub spec fn reading_at(rows: [Row], sensor: Int, at: Int) -> Point? {
  if rows.get(at)?.readings.get(sensor) is some(cell) { cell } else { none }
}

pub spec fn is_latest(rows: [Row], sensor: Int, row: Int, at: Int) -> Bool {
  row <= at
    and reads(rows, sensor, row)
    and every later in row + 1..=at { not reads(rows, sensor, later) }
}

spec fn are_readings(rows: [Row], sensor: Int, filled: [Int], end: Int) -> Bool {
  (every i, row in filled {
    0 <= row < end and is_latest(rows, sensor, row, (filled.get(i + 1) else end) - 1)
  })
    and every j in 0..filled.size {
      every i in 0..j { filled[i] < filled[j] }
    }
}

spec fn is_stated(rows: [Row], sensor: Int, filled: [Int], at: Int, stated: Int?) -> Bool {
  (stated is not none) == (any i in 0..filled.size { stands(rows, filled, i, at) })
    and if stated is some(row) {
      is_latest(rows, sensor, row, at) and time_of(rows, at) - time_of(rows, row) <= 10_000
    }
}
