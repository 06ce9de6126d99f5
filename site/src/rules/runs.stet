// Splits a sensor's column into runs of the very same reading, and says what each run means.
//
// A slow sensor's column may repeat an old reading until there's a new one. But so does that of a
// sensor that has frozen, or is really where it was. Only the length of the run tells them apart.
import ./due { longest_hold, reading_at, reads }
import ./gaps { after_missing_rows, is_after_missing_rows }
import ./geometry { Point }
import ./log { Row }
import ./median { lower_median }

// The rows from `first` to `last` have this reading or a blank, and those two have the reading.
pub data Run { reading: Point, first: Int, last: Int }

pub fn runs(rows: [Row], sensor: Int) -> List<Run> {
  claim are_runs(result, rows, sensor, rows.size)

  var found = List<Run>()
  for at, row in rows {
    reading = row.readings[sensor] else continue
    if found.last()?.reading == reading {
      found[found.size - 1].last = at
    } else {
      found.push(Run { reading, first: at, last: at })
    }
  }

  found
}

// Each reading before the row `end` is in one of these runs, and each differs from the one before.
pub spec fn are_runs(all: [Run], rows: [Row], sensor: Int, end: Int) -> Bool {
  (every run in all {
    0 <= run.first <= run.last < end and is_run(run, rows, sensor)
  })
    and (every j in 0..all.size {
      every i in 0..j { all[i].last < all[j].first }
    })
    and (every j in 1..all.size { all[j - 1].reading != all[j].reading })
    and every at in 0..end {
      not reads(rows, sensor, at) or any run in all { run.first <= at <= run.last }
    }
}

pub spec fn is_run(run: Run, rows: [Row], sensor: Int) -> Bool {
  reading_at(rows, sensor, run.first) == run.reading
    and reading_at(rows, sensor, run.last) == run.reading
    and every at in run.first..=run.last {
      not reads(rows, sensor, at) or reading_at(rows, sensor, at) == run.reading
    }
}

// A reading is untimed if it may have been taken in rows that are missing just before its own. A
// sensor that never repeats itself from row to row gives each reading as it's taken.
pub fn untimed_rows(rows: [Row], sensor: Int) -> List<Bool> {
  claim result.size == rows.size
  claim every at, it in result { it == is_untimed(rows, sensor, at) }

  for at in 1..rows.size {
    reading = rows[at].readings[sensor]
    if reading is not none and reading == rows[at - 1].readings[sensor] {
      return after_missing_rows(rows)
    }
  }

  List.filled(rows.size, false)
}

pub spec fn is_untimed(rows: [Row], sensor: Int, at: Int) -> Bool {
  is_after_missing_rows(rows, at) and any row in 1..rows.size {
    reads(rows, sensor, row) and reading_at(rows, sensor, row) == reading_at(rows, sensor, row - 1)
  }
}

// How long a sensor usually takes to give a different reading. The wait after an untimed one is
// longer than it looks, so it doesn't count.
pub fn usual_pace(rows: [Row], all: [Run], untimed: [Bool]) -> Int {
  claim result <= 10_000

  var waits = List<Int>()
  for nth in 2..all.size {
    (before, after) = (all[nth - 1].first, all[nth].first)
    if not untimed[before] { waits.push(rows[after].time - rows[before].time) }
  }

  min(longest_hold, lower_median(waits) else longest_hold)
}

// A sensor may miss one reading, so what it repeats may be up to this old.
pub fn longest_lag(pace: Int) -> Int { 2 * pace }

// A short run is one old reading, taken in its first row. A longer one is the sensor's present
// answer in each of its rows.
pub fn Run.is_old(self, rows: [Row], pace: Int) -> Bool {
  rows[@last].time - rows[@first].time <= max(longest_hold, longest_lag(pace))
}

// The row that the reading given in the row `stated` is from.
pub fn Run.taken(self, rows: [Row], pace: Int, stated: Int) -> Int {
  if @is_old(rows, pace) { @first } else { stated }
}
