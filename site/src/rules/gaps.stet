// Finds the gaps in a log: the times when rows were due, and none came.
import ./log { Row, second, waits_between }
import ./median { is_lower_median, lower_median }

// A wait is a gap if it's longer than this, and over this many times the longer wait beside it.
const longest_plain_wait = 10 * second
const widest_plain_ratio = 5

// The length of the gap that ends at this row, or 0. It starts when the row was due.
fn gap_before(rows: [Row], at: Int) -> Int {
  claim result == gap_length(rows, at)

  wait = wait_before(rows, at) else return 0
  (before, after) = (wait_before(rows, at - 1), wait_before(rows, at + 1))
  usual = (before else after) else return 0
  is_gap = wait > longest_plain_wait and wait > widest_plain_ratio * max(usual, after else usual)
  if is_gap { wait - usual } else { 0 }
}

fn wait_before(rows: [Row], at: Int) -> Int? {
  (try rows.get(at)).time - (try rows.get(at - 1)).time
}

// For each row, the length of all the gaps before it.
pub fn unseen_times(rows: [Row]) -> List<Int> {
  claim result.size == rows.size
  claim every at in 1..rows.size { result[at] - result[at - 1] == gap_length(rows, at) }

  var totals = List<Int>()
  for at in 0..rows.size { totals.push((totals.last() else 0) + gap_before(rows, at)) }
  totals
}

// For each row, whether any are missing just before it, even if they're too few to make a gap.
pub fn after_missing_rows(rows: [Row]) -> List<Bool> {
  claim result.size == rows.size
  claim every at, it in result { it == is_after_missing_rows(rows, at) }

  waits = waits_between(rows.map(row => row.time))
  prove waits == range_list(1, rows.size).map(row => waited(rows, row))
  usual = lower_median(waits) else 0
  prove every wait in waits { is_lower_median(waits, wait) == (wait == usual) }
  List.filled_by(rows.size, at => {
    wait = wait_before(rows, at) else return false
    2 * wait > 3 * usual or gap_before(rows, at) != 0
  })
}

// The rest of this file is the rules as README.md gives them, for claims.

pub spec fn is_after_missing_rows(rows: [Row], at: Int) -> Bool {
  waits = range_list(1, rows.size).map(row => waited(rows, row))
  1 <= at < rows.size
    and (gap_length(rows, at) != 0 or any usual in waits {
      is_lower_median(waits, usual) and 2 * waited(rows, at) > 3 * usual
    })
}

// The length of the gap that ends at this row, or 0. Rows can be missing without making one.
pub spec fn gap_length(rows: [Row], at: Int) -> Int {
  if rows.size < 3 or not (1 <= at < rows.size) { return 0 }
  is_gap = waited(rows, at) > 10_000
    and (at == 1 or waited(rows, at) > 5 * waited(rows, at - 1))
    and (at == rows.size - 1 or waited(rows, at) > 5 * waited(rows, at + 1))
  if is_gap {
    waited(rows, at) - waited(rows, if at == 1 { 2 } else { at - 1 })
  } else {
    0
  }
}

pub spec fn waited(rows: [Row], at: Int) -> Int {
  (rows.get(at)?.time else 0) - (rows.get(at - 1)?.time else 0)
}
