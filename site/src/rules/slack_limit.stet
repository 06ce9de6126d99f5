// The most slack that a reading may get. It's only for claims, and has its own figures, so that a
// change to those in track.stet is noticed.
import ./due { is_latest, reading_at, reads }
import ./geometry { Mount, Point, turn_size }
import ./log { Log, Row }
import ./runs { Run, are_runs, is_run, may_be_untimed }
import ./vote { Fix }

// A reading that differs from the sensor's last is moved with its row's heading. It gets no slack,
// unless it may have been taken in missing rows.
pub proof fn a_new_reading_has_no_slack(fix: Fix, log: Log, sensor: Int, at: Int) {
  require 0 <= sensor < log.sensors.size, 0 <= at < log.rows.size, log.rows[at].heading.is_finite()
  require is_within_limit(fix, log, sensor, at), is_new(log.rows, sensor, at)

  spec mount = log.sensors[sensor].mount
  claim is_exact(fix, log.rows, sensor, mount, at)

  prove every all: List<Run> {
    every nth in 0..all.size {
      if are_runs(all, log.rows, sensor, log.rows.size)
          and is_placed(fix, log.rows, sensor, mount, reach(log), all, nth, at, at) {
        is_exact(fix, log.rows, sensor, mount, at)
      }
    }
  } by {
    placed_when_new(fix, log.rows, sensor, mount, reach(log), all, nth, at)
  }
}

pub spec fn is_new(rows: [Row], sensor: Int, at: Int) -> Bool {
  reads(rows, sensor, at) and any before in 0..at {
    is_latest(rows, sensor, before, at - 1)
      and reading_at(rows, sensor, before) != reading_at(rows, sensor, at)
  }
}

pub spec fn is_exact(fix: Fix, rows: [Row], sensor: Int, mount: Mount, at: Int) -> Bool {
  (fix.slack == 0 or may_be_untimed(rows, sensor, at))
    and reading_at(rows, sensor, at) is some(reading)
    and is_moved(fix.position, reading, arm(rows, mount, at))
}

// The fix is the sensor's latest reading, taken either as an old one or as its present answer.
pub spec fn is_within_limit(fix: Fix, log: Log, sensor: Int, at: Int) -> Bool {
  opaque
  mount = log.sensors.get(sensor)?.mount else return false
  any stated in 0..=at {
    is_latest(log.rows, sensor, stated, at)
      and is_from_row(fix, log.rows, sensor, mount, reach(log), stated, at)
  }
}

// The ship may turn about any point this near the reference point.
pub spec fn reach(log: Log) -> Int {
  opaque

  claim result >= 0

  max(50_000, log.sensors.map(each => each.mount.length()).max() else 0)
}

pub spec fn is_from_row(
  fix: Fix,
  rows: [Row],
  sensor: Int,
  mount: Mount,
  pivot: Int,
  stated: Int,
  at: Int,
) -> Bool {
  opaque
  any all: List<Run> {
    are_runs(all, rows, sensor, rows.size) and any nth in 0..all.size {
      is_placed(fix, rows, sensor, mount, pivot, all, nth, stated, at)
    }
  }
}

pub spec fn is_placed(
  fix: Fix,
  rows: [Row],
  sensor: Int,
  mount: Mount,
  pivot: Int,
  all: [Run],
  nth: Int,
  stated: Int,
  at: Int,
) -> Bool {
  opaque
  run = all.get(nth) else return false
  length = time(rows, run.last) - time(rows, run.first)
  going = travel(rows, mount, all, nth, at)
  as_old = length <= 20_000 and any seen: Int {
    is_seen_travel(seen, rows, mount, all, nth, run.first, at)
      and fits(fix, rows, sensor, mount, pivot, run, run.first, at, max(going, seen))
  }

  as_present = length > 10_000 and any seen: Int {
    is_seen_travel(seen, rows, mount, all, nth, stated, at)
      and fits(fix, rows, sensor, mount, pivot, run, stated, at, seen)
  }

  run.first <= stated <= run.last and (as_old or as_present)
}

// It's moved with the heading of the row `taken`. Its slack is for the turn since that row, for a
// turn that it may not have shown by then, and for travel.
pub spec fn fits(
  fix: Fix,
  rows: [Row],
  sensor: Int,
  mount: Mount,
  pivot: Int,
  run: Run,
  taken: Int,
  at: Int,
  travelled: Int,
) -> Bool {
  swung = arc(pivot, turn(rows, taken, at))
  is_limited = any unseen: Int {
    may_be_unseen(unseen, rows, run, taken)
      and fix.slack <= swung + arc(pivot + mount.length(), unseen) + travelled
  }

  is_moved(fix.position, run.reading, arm(rows, mount, taken))
    and (is_limited or is_unlimited(rows, sensor, run, taken))
}

// The limit leaves out a reading that may have been taken in missing rows.
pub spec fn is_unlimited(rows: [Row], sensor: Int, run: Run, taken: Int) -> Bool {
  any after in 0..rows.size {
    may_be_untimed(rows, sensor, after) and bears_on(rows, after, run, taken)
  }
}

// The rows that are missing before `after` end in this run, within the last 20 seconds. Or they
// begin in the log's first 10, and would have shown how the ship was turning before it.
pub spec fn bears_on(rows: [Row], after: Int, run: Run, taken: Int) -> Bool {
  (run.first <= after <= taken and time(rows, taken) - time(rows, after) < 20_000)
    or (is_opening(rows, run, taken) and time(rows, after - 1) - time(rows, 0) < 10_000)
}

spec fn is_opening(rows: [Row], run: Run, taken: Int) -> Bool {
  run.first == 0 and time(rows, taken) - time(rows, 0) < 20_000
}

// That's a turn from an earlier row of the same run, in the last 20 seconds. A reading that the log
// begins with may be older than the log, and also gets a turn from its first 10 seconds.
pub spec fn may_be_unseen(angle: Int, rows: [Row], run: Run, taken: Int) -> Bool {
  angle == 0 or any row in run.first..=taken {
    time(rows, taken) - time(rows, row) < 20_000
      and (angle <= turn(rows, row, taken)
        or (is_opening(rows, run, taken) and is_early_turn(angle - turn(rows, row, taken), rows)))
  }
}

spec fn is_early_turn(angle: Int, rows: [Row]) -> Bool {
  any row in 0..rows.size {
    time(rows, row) - time(rows, 0) < 10_000 and angle <= turn(rows, row, 0)
  }
}

// An old reading may have gone on at the lesser of its last two speeds.
pub spec fn travel(rows: [Row], mount: Mount, all: [Run], nth: Int, at: Int) -> Int {
  if nth < 2 or nth >= all.size { return 0 }
  slower =
    min(speed(rows, mount, all[nth - 2], all[nth - 1]), speed(rows, mount, all[nth - 1], all[nth]))
  slower * (time(rows, at) - time(rows, all[nth].first)) / 1000
}

// Or it may have gone as far as both its own next reading and another sensor's latest show.
pub spec fn is_seen_travel(
  seen: Int,
  rows: [Row],
  mount: Mount,
  all: [Run],
  nth: Int,
  taken: Int,
  at: Int,
) -> Bool {
  if seen == 0 { return true }
  run = all.get(nth) else return false
  next = all.get(nth + 1) else return false
  (from, to) = (arm(rows, mount, taken), arm(rows, mount, next.first))
  north = (next.reading.north - to.north) - (run.reading.north - from.north)
  east = (next.reading.east - to.east) - (run.reading.east - from.east)
  at != taken and is_as_long(north, east, seen) and any other: Int {
    any before: Point {
      any now: Point {
        is_latest_reading(rows, other, before, taken)
          and is_latest_reading(rows, other, now, at)
          and is_as_long(now.north - before.north, now.east - before.east, seen)
      }
    }
  }
}

pub spec fn is_latest_reading(rows: [Row], sensor: Int, reading: Point, at: Int) -> Bool {
  any row in 0..=at {
    is_latest(rows, sensor, row, at) and reading_at(rows, sensor, row) == reading
  }
}

spec fn is_as_long(north: Int, east: Int, length: Int) -> Bool {
  is_int(north) and is_int(east) and length <= Point { north, east }.length()
}

pub spec fn speed(rows: [Row], mount: Mount, before: Run, after: Run) -> Int {
  (from, to) = (arm(rows, mount, before.first), arm(rows, mount, after.first))
  north = (after.reading.north - to.north) - (before.reading.north - from.north)
  east = (after.reading.east - to.east) - (before.reading.east - from.east)
  wait = time(rows, after.first) - time(rows, before.first)
  if wait <= 0 or not (is_int(north) and is_int(east)) { return 0 }
  Point { north, east }.length() * 1000 / wait
}

spec fn is_int(number: Int) -> Bool { Int.min_value() <= number <= Int.max_value() }

pub spec fn is_moved(position: Point, reading: Point, step: Point) -> Bool {
  position.north + step.north == reading.north and position.east + step.east == reading.east
}

pub spec fn arm(rows: [Row], mount: Mount, at: Int) -> Point {
  opaque
  mount.arm(rows.get(at)?.heading else 0.0)
}

spec fn arc(radius: Int, angle: Int) -> Int { (radius * angle).ceil_div(1_000_000_000) }

spec fn turn(rows: [Row], from: Int, to: Int) -> Int {
  turn_size(rows.get(from)?.heading else 0.0, rows.get(to)?.heading else 0.0)
}

spec fn time(rows: [Row], at: Int) -> Int { rows.get(at)?.time else 0 }

proof fn placed_when_new(
  fix: Fix,
  rows: [Row],
  sensor: Int,
  mount: Mount,
  pivot: Int,
  all: [Run],
  nth: Int,
  at: Int,
) {
  require 0 <= nth < all.size, 0 <= at < rows.size, rows[at].heading.is_finite(), pivot >= 0
  require is_run(all[nth], rows, sensor), is_new(rows, sensor, at)
  require is_placed(fix, rows, sensor, mount, pivot, all, nth, at, at)
  claim is_exact(fix, rows, sensor, mount, at)

  prove fits(fix, rows, sensor, mount, pivot, all[nth], at, at, 0)
}
