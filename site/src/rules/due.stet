// Says in which rows a sensor has a vote, when its column has blanks between its readings.
import ./log { Row, second }

// No reading stands over blanks for longer than this.
pub const longest_hold = 10 * second

pub fn waits_between(times: [Int]) -> List<Int> {
  List.filled_by(max(0, times.size - 1), i => times[i + 1] - times[i])
}

pub fn median(waits: [Int]) -> Int? { waits.sorted().get((waits.size - 1) / 2) }

// For each row, the row whose reading stands for it. A reading stands over blanks until the next is
// due, or until it comes if that's only a little late.
pub fn stated_rows(rows: [Row], sensor: Int) -> List<Int?> {
  var filled = List<Int>(), stated = List<Int?>()
  for at, row in rows {
    if row.readings[sensor] is not none { filled.push(at) }
    stated.push(row.readings[sensor].map(_ => at))
  }

  waits = waits_between(filled.map(at => rows[at].time))
  usual_wait = median(waits) else return stated
  longest_wait = min(longest_hold, usual_wait * 3 / 2)

  // A sensor that has no blanks while it keeps its pace is due in every row, even an early one.
  skips_rows = List
    .filled_by(waits.size, i => i)
    .any(i => waits[i] <= usual_wait and filled[i + 1] > filled[i] + 1)
  for i, read_at in filled {
    is_next_in_time = waits.get(i) is some(wait) and wait <= longest_wait
    for at in read_at + 1..(filled.get(i + 1) else rows.size) {
      age = rows[at].time - rows[read_at].time
      is_due = not skips_rows or age >= usual_wait
      if age > longest_hold or (is_due and not is_next_in_time) { break }
      stated[at] = read_at
    }
  }

  stated
}
