// Gathers the instants at which something was so into stretches of time.
import ./log { second }

// Trouble that comes back this soon is counted as the same trouble.
pub const bridge = 10 * second

// What's `unclear` neither starts a stretch nor ends one.
pub type Mark = yes | unclear | no

// The rows from `first` to `last`, including both.
pub data Stretch { first: Int, last: Int } where first <= last

pub fn Stretch.has(self, row: Int) -> Bool { @first <= row <= @last }

// A stretch is ended by a `no`, unless another `yes` comes `within` this long of its last one.
pub fn stretches(marks: [Mark], times: [Int], within: Int) -> List<Stretch> {
  require marks.size == times.size
  claim every row, mark in marks { mark != :yes or result.any(stretch => stretch.has(row)) }
  claim every i in 1..result.size { result[i - 1].last < result[i].first }
  claim every stretch in result {
    0 <= stretch.first
      and stretch.last < marks.size
      and marks[stretch.first] == :yes
      and marks[stretch.last] == :yes
  }

  var found = List<Stretch>(), has_ended = false
  for row, mark in marks {
    if mark == :no { has_ended = true }
    if mark != :yes { continue }
    if found.last() is some(open) and (not has_ended or times[row] - times[open.last] <= within) {
      found[found.size - 1] = Stretch { first: open.first, last: row }
    } else {
      found.push(Stretch { first: row, last: row })
    }

    has_ended = false
  }

  found
}

test "a short break is bridged, and so is any break with no clear end" {
  marks: List<Mark> = [:no, :yes, :no, :yes, :unclear, :unclear, :yes, :no, :unclear, :yes]
  expect stretches(marks, [0, 1, 2, 3, 4, 5, 6, 7, 8, 9], 2)
    == [Stretch { first: 1, last: 6 }, Stretch { first: 9, last: 9 }]
}
