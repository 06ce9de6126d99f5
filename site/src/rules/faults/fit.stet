// Finds where a sensor's offset began to change, by least squares. It tries a step and a ramp from
// each sample in turn, and the shape that explains more of the change is the better account of it.
import ../geometry { Point, mean, metres }

// Noise hardly ever explains this many times its own variance, which is five standard deviations.
const luckiest_noise = 25.0

// Of the log before a sample, `gap_time` is how long its gaps last, and `unattributed_rows` is how
// many rows show no error because it may have been another sensor's.
pub data Sample {
  row: Int,
  time: Int,
  offset: Point,
  gap_time: Int = 0,
  unattributed_rows: Int = 0,
}

// Unattributed rows hide a change just as a gap does.
pub fn hides_change(before: Sample, after: Sample) -> Bool {
  after.gap_time != before.gap_time or after.unattributed_rows != before.unattributed_rows
}

// A step is level, and then level somewhere else. A ramp is level, and then moves steadily.
pub type Shape = step | ramp

// A step's `start` is its first sample at the new level, and a ramp's is its last at the old one.
// `change` is a step's size, or how far a ramp goes in a minute.
pub data Fit { start: Int, change: Point, explained: F64 }

data Vector { north: F64 = 0.0, east: F64 = 0.0 }
Vector is vector

// Totals over the samples from some start to the end. Times are in minutes from the last sample.
data Totals {
  count: F64 = 0.0,
  time: F64 = 0.0,
  time_squared: F64 = 0.0,
  offset: Vector = Vector {},
  offset_by_time: Vector = Vector {},
}

fn Totals.add(edit self, time: F64, point: Point) {
  offset = Vector { north: metres(point.north), east: metres(point.east) }
  @count += 1.0
  @time += time
  @time_squared += time * time
  @offset += offset
  @offset_by_time += offset * time
}

// The best fit of those that start at or before the sample `latest`.
pub fn best(shape: Shape, samples: [Sample], latest: Int) -> Fit? {
  end = try samples.last()?.time
  minutes = samples.map(sample => F64(sample.time - end) / 60_000.0)
  var all = Totals {}, tail = Totals {}, found: Fit? = none
  for i, sample in samples { all.add(minutes[i], sample.offset) }
  for i, sample in reverse samples {
    tail.add(minutes[i], sample.offset)
    if i > latest { continue }
    fit = regress(shape, i, minutes[i], tail, all) else continue
    if fit.explained > (found?.explained else 0.0) { found = fit }
  }

  found
}

// Regresses the offsets on the shape, which is zero before its start.
fn regress(shape: Shape, start: Int, time: F64, tail: Totals, all: Totals) -> Fit? {
  (sum, squares, products) = match shape {
    :step => (tail.count, tail.count, tail.offset)
    :ramp => (
      tail.time - tail.count * time,
      tail.time_squared - 2.0 * time * tail.time + tail.count * time * time,
      tail.offset_by_time - tail.offset * time,
    )
  }

  variance = squares - sum * sum / all.count
  if variance < 1e-12 { return none }
  slope = (products - all.offset * (sum / all.count)) / variance
  explained = (slope.north * slope.north + slope.east * slope.east) * variance
  Fit { start, change: Point.from_metres(slope.north, slope.east), explained }
}

// Whether a step or a ramp explains more than noise could. An offset that's held over several
// samples is just one throw of the dice.
pub fn stands_out(samples: [Sample]) -> Bool {
  middle = mean(samples.map(it => it.offset)) else return false
  total = samples.sum(it => metres(it.offset.minus(middle).length()).powi(2))
  explained =
    Shape.all.filter_map(shape => best(shape, samples, samples.size)?.explained).max() else 0.0
  changes = List
    .filled_by(samples.size, i => i == 0 or samples[i].offset != samples[i - 1].offset)
    .count(it => it)
  explained >= luckiest_noise * (total - explained) / F64(changes)
}
