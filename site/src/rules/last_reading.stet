// A sensor's last reading has no next one to bear out that the ship has moved on. So in the blank
// rows after it, its slack for travel goes by two other sources.
import ./due { is_latest, longest_hold, longest_pause, reads }
import ./log { Row, is_in_order }
import ./placed { Placed }
import ./vote { Fix, Margin, agree, widest_margin }

// A sensor that agreed with the reading when it was taken, and has since `gone` this much farther
// from it.
data Witness { now: Fix, gone: Int }

// What a sensor votes with in one row. `tracks` has an item for each sensor.
pub fn voting_with(
  rows: [Row],
  tracks: [List<Placed?>],
  sensor: Int,
  at: Int,
  tolerance: Margin,
) -> Placed? {
  claim (result is none) == (tracks[sensor][at] is none)
  claim if result is some(it) and tracks[sensor][at] is some(tracked) {
    it.fix.source == tracked.fix.source
      and it.fix.position == tracked.fix.position
      and (it.fix.slack == tracked.fix.slack or is_past_last(rows, sensor, at))
  }

  placed = try tracks[sensor][at]
  if rows[at].readings[sensor] is not none { return placed }
  fixes = tracks.filter_map(each => each[at]?.fix)
  if fixes.all(other => agree(placed.fix, other, tolerance)) { return placed }
  taken = last_reading(rows, sensor, at) else return placed
  own = tracks[sensor][taken]?.fix else panic("a sensor votes where it reads")
  witnesses = tracks.filter_map(each => witness(rows, each, own, taken, at, tolerance))
  slack = slack_among(placed.fix, witnesses, fixes, tolerance)
  Placed { ..placed, fix: Fix { ..placed.fix, slack } }
}

// The row of the sensor's latest reading, if no other follows it in time. One that comes after a
// silence or a gap can't speak for the one before.
fn last_reading(rows: [Row], sensor: Int, at: Int) -> Int? {
  claim result is none or is_past_last(rows, sensor, at)

  if rows[at].readings[sensor] is not none { return none }
  taken = try rows[..at].find_last_where(row => row.readings[sensor] is not none)
  for later in at + 1..rows.size {
    if rows[later].time - rows[taken].time > longest_pause { break }
    if rows[later].readings[sensor] is not none { return none }
  }

  taken
}

// One that was blank in the row `taken` goes by its reading just before.
fn witness(
  rows: [Row],
  track: [Placed?],
  own: Fix,
  taken: Int,
  at: Int,
  tolerance: Margin,
) -> Witness? {
  now = try track[at]?.fix
  earliest = rows.partition_point(row => row.time < rows[taken].time - longest_hold)
  before = try (try track[earliest..=taken].last_where(each => each is not none))?.fix
  if not agree(own, before, tolerance) { return none }
  Witness { now, gone: distance(own, now) - max(0, distance(own, before) - own.slack) }
}

// It's as far as two sources that still agree have both gone. But it's no more than it takes to
// agree with those beside them, so that the reading can still help to outvote another. The
// millimetre is for rounding.
fn slack_among(own: Fix, witnesses: [Witness], fixes: [Fix], tolerance: Margin) -> Margin {
  claim result == own.slack or is_witnessed(result, own, witnesses, tolerance)

  var slack = own.slack
  others = witnesses.filter(it => it.now.source != own.source)
  for a in others {
    for b in others {
      if a.now.source >= b.now.source or not agree(a.now, b.now, tolerance) { continue }
      beside = fixes.filter(fix => agree(fix, a.now, tolerance) and agree(fix, b.now, tolerance))
      needed = (beside.map(fix => distance(own, fix)).max() else 0) - tolerance
      slack = max(slack, min(min(needed, min(a.gone, b.gone)) + 1, widest_margin))
    }
  }

  slack
}

// How far another fix is from this one, beyond what its own slack explains.
fn distance(own: Fix, other: Fix) -> Int {
  other.position.minus(own.position).length() - other.slack
}

// The sensor is blank in this row, and gives nothing for 20 seconds after the reading before it.
pub spec fn is_past_last(rows: [Row], sensor: Int, at: Int) -> Bool {
  not reads(rows, sensor, at) and any taken in 0..at {
    is_latest(rows, sensor, taken, at) and every later in at..rows.size {
      not (is_in_order(rows) and reads(rows, sensor, later))
        or rows[later].time - rows[taken].time > 20_000
    }
  }
}

spec fn is_witnessed(slack: Int, own: Fix, witnesses: [Witness], tolerance: Margin) -> Bool {
  any a in witnesses {
    any b in witnesses {
      a.now.source != b.now.source
        and a.now.source != own.source
        and b.now.source != own.source
        and agree(a.now, b.now, tolerance)
        and slack <= min(a.gone, b.gone) + 1
    }
  }
}
