// Finds a sensor's wild fixes, and what its log would show without them. A wild fix is a lone
// reading whose error is over the tolerance from those on each side, which agree.
import ../due { longest_pause }
import ../geometry { Point, mean }
import ../median { lower_median }
import ../placed { Placed }
import ../replay { Instant, Sighting }
import ../runs { longest_lag }
import ../stretches { Stretch }
import ../vote { Margin, Standing }
import ./trace { Trace }

// With fewer changes than this, a sensor doesn't show that it repeats its readings by habit.
const fewest_changes = 10

// A reading, the rows in which it stands, and its error when it was taken.
pub data Reading { value: Point, rows: Stretch, offset: Point }

// `before` and `after` are the good readings on each side.
pub data WildFix { reading: Reading, before: Reading, after: Reading }

// They're in order. Two in a row are wild too, if they disagree with each other.
pub fn wild_fixes(trace: Trace) -> List<WildFix> {
  (all, habit) = (readings(trace), usual_repeat(trace))
  var found = List<WildFix>(), at = 1
  while at + 1 < all.size {
    for end in at + 1..min(at + 3, all.size) {
      (before, between, after) = (as_of_end(all[at - 1], all[end], trace), all[at..end], all[end])
      if stand_out(between, before, after, trace.tolerance)
          and are_lone(between, before, after, trace, habit) {
        found += between.map(reading => WildFix { reading, before, after })
        at = end
        break
      }
    }

    at += 1
  }

  found
}

fn readings(trace: Trace) -> List<Reading> {
  var found = List<Reading>()
  for row, instant in trace.instants {
    it = instant.placed(trace.sensor) else continue
    rows = Stretch { first: it.taken_row, last: row }
    if found.last()?.rows.first == it.taken_row {
      found[found.size - 1].rows = rows
    } else if trace.offset(it.taken_row) is some(offset) {
      found.push(Reading { value: it.reading, rows, offset })
    }
  }

  found
}

// How long the sensor usually goes on giving one reading.
fn usual_repeat(trace: Trace) -> Int {
  var lengths = List<Int>()
  for row, instant in trace.instants {
    first = instant.placed(trace.sensor)?.first_row else continue
    if first == row { lengths.push(0) }
    lengths[lengths.size - 1] = instant.time - trace.time(first)
  }

  if lengths.size <= fewest_changes { 0 } else { lower_median(lengths) else 0 }
}

// A frozen reading's error follows the ship. So if it comes back, its latest is the one that
// counts.
fn as_of_end(before: Reading, after: Reading, trace: Trace) -> Reading {
  if before.value != after.value { return before }
  Reading { ..before, offset: trace.offset(before.rows.last) else before.offset }
}

fn agree(a: Reading, b: Reading, tolerance: Margin) -> Bool {
  a.offset.minus(b.offset).is_within(tolerance)
}

// Whether the readings on each side agree, and no other two do.
fn stand_out(between: [Reading], before: Reading, after: Reading, tolerance: Margin) -> Bool {
  agree(before, after, tolerance)
    and between.all(it => not agree(it, before, tolerance) and not agree(it, after, tolerance))
    and not (between is [first, second] and agree(first, second, tolerance))
}

// Whether they come together, and each is given just once or for no longer than is the sensor's
// habit. An unchanged reading that's outvoted has frozen, however briefly the ship was away.
fn are_lone(between: [Reading], before: Reading, after: Reading, trace: Trace, habit: Int) -> Bool {
  between.all(it => {
    (first, last) = (it.rows.first, it.rows.last)
    is_unchanged = it.value == before.value or it.value == after.value
    trace.time(first) - trace.time(between[0].rows.first) <= longest_pause
      and (trace.placed(last)?.stated_row == first
        or trace.time(last) - trace.time(first) <= longest_lag(habit))
      and not (is_unchanged and trace.is_outvoted(first))
  })
}

// The trace over the `tamed` instants. In place of each wild fix, the sensor's error is midway
// between those on each side.
pub fn tamed_trace(trace: Trace, tamed: [Instant], wild: [WildFix]) -> Trace {
  claim result.sensor == trace.sensor and identical(result.instants, tamed)

  var errors = trace.errors
  for it in wild {
    offset = mean([it.before.offset, it.after.offset]) else panic("two points have a mean")
    for edit error in errors[it.reading.rows.first..=it.reading.rows.last] {
      if edit error is some(known) { known.offset = offset }
    }
  }

  Trace { instants: tamed, tolerance: trace.tolerance, sensor: trace.sensor, errors }
}

// The votes, with the sensor standing at each wild fix as it did just before, except that it's
// never outvoted there. A reading that's the same on both sides is taken never to have changed.
//
// Each sighting is replaced whole. If any code edited one in place, the browser would have to copy
// every sighting that it passes on.
pub fn tamed_instants(instants: [Instant], sensor: Int, wild: [WildFix]) -> List<Instant> {
  claim result.size == instants.size
  claim every row, instant in result {
    instant.standing(sensor) != :outvoted or instants[row].standing(sensor) == :outvoted
  }

  var tamed = instants.list()
  for it in wild {
    before =
      copy tamed[it.before.rows.last].sightings[sensor] else panic("a reading is seen in its rows")
    resumed = tamed[it.after.rows.first].placed(sensor)?.first_row
    is_held = it.before.value == it.after.value and resumed != before.placed.first_row
    for row in it.reading.rows.first..tamed.size {
      now = copy tamed[row].sightings[sensor] else continue
      placed = if is_held {
        Placed { ..now.placed, first_row: before.placed.first_row }
      } else {
        now.placed
      }

      if it.reading.rows.has(row) {
        standing = if before.standing == :outvoted { Standing.disputed } else { before.standing }
        tamed[row].sightings[sensor] = Sighting { placed, standing, distance: before.distance }
      } else if is_held and (row < it.after.rows.first or now.placed.first_row == resumed) {
        tamed[row].sightings[sensor] = Sighting { ..now, placed }
      } else {
        break
      }
    }
  }

  tamed
}
