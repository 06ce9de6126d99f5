// The most slack that a reading may get. It's only for claims, and has its own figures, so that a
// change to those in track.stet is noticed.
import ./due { is_latest, reading_at, reads }
import ./geometry { Mount, Point, turn_size }
import ./log { Log, Row }
import ./runs { Run, are_runs, is_run, is_untimed }
import ./vote { Fix }

// A reading that differs from the sensor's last is moved with its row's heading. Unless it's
// untimed, it gets no slack.
pub proof fn a_new_reading_has_no_slack(fix: Fix, log: Log, sensor: Int, at: Int) {
  require 0 <= sensor < log.sensors.size, 0 <= at < log.rows.size, log.rows[at].heading.is_finite()
  require is_within_limit(fix, log, sensor, at), is_new(log.rows, sensor, at)

  spec mount = log.sensors[sensor].mount
  claim is_moved_in(fix, log.rows, sensor, mount, at)
  claim if not is_untimed(log.rows, sensor, at) { fix.slack == 0 }

  prove every all: List<Run> {
    every nth in 0..all.size {
      if are_runs(all, log.rows, sensor, log.rows.size)
          and is_placed(fix, log.rows, sensor, mount, reach(log), all, nth, at, at) {
        is_moved_in(fix, log.rows, sensor, mount, at)
          and (is_untimed(log.rows, sensor, at) or fix.slack == 0)
      }
    }
  } by {
    placed_when_new(fix, log.rows, sensor, mount, reach(log), all, nth, at)
  }
}

pub spec fn is_new(rows: [Row], sensor: Int, at: Int) -> Bool {
  reads(rows, sensor, at) and any before in 0..at {
    is_latest(rows, sensor, before, at - 1)
      and reading_at(rows, sensor, before) != reading_at(rows, sensor, at)
  }
}

spec fn is_moved_in(fix: Fix, rows: [Row], sensor: Int, mount: Mount, at: Int) -> Bool {
  reading_at(rows, sensor, at) is some(reading)
    and is_moved(fix.position, reading, arm(rows, mount, at))
}

// The fix is the sensor's latest reading, taken either as an old one or as its present answer.
pub spec fn is_within_limit(fix: Fix, log: Log, sensor: Int, at: Int) -> Bool {
  opaque
  mount = log.sensors.get(sensor)?.mount else return false
  any stated in 0..=at {
    is_latest(log.rows, sensor, stated, at)
      and is_from_row(fix, log.rows, sensor, mount, reach(log), stated, at)
  }
}

// The ship may turn about any point this near the reference point.
pub spec fn reach(log: Log) -> Int {
  opaque

  claim result >= 0

  max(50_000, log.sensors.map(each => each.mount.length()).max() else 0)
}

pub spec fn is_from_row(
  fix: Fix,
  rows: [Row],
  sensor: Int,
  mount: Mount,
  pivot: Int,
  stated: Int,
  at: Int,
) -> Bool {
  opaque
  any all: List<Run> {
    are_runs(all, rows, sensor, rows.size) and any nth in 0..all.size {
      is_placed(fix, rows, sensor, mount, pivot, all, nth, stated, at)
    }
  }
}

pub spec fn is_placed(
  fix: Fix,
  rows: [Row],
  sensor: Int,
  mount: Mount,
  pivot: Int,
  all: [Run],
  nth: Int,
  stated: Int,
  at: Int,
) -> Bool {
  opaque
  run = all.get(nth) else return false
  length = time(rows, run.last) - time(rows, run.first)
  going = travel(rows, sensor, mount, all, nth, at)
  as_old = length <= 20_000 and any seen: Int {
    is_seen_travel(seen, rows, sensor, mount, all, nth, run.first, at)
      and fits(fix, rows, sensor, mount, pivot, run, run.first, at, max(going, seen))
  }

  as_present = length > 10_000 and any seen: Int {
    is_seen_travel(seen, rows, sensor, mount, all, nth, stated, at)
      and fits(fix, rows, sensor, mount, pivot, run, stated, at, seen)
  }

  run.first <= stated <= run.last and (as_old or as_present)
}

// It's moved with the heading of the row `taken`. Its slack is for the turn since that row, for a
// turn that it may not have shown by then, and for travel.
pub spec fn fits(
  fix: Fix,
  rows: [Row],
  sensor: Int,
  mount: Mount,
  pivot: Int,
  run: Run,
  taken: Int,
  at: Int,
  travelled: Int,
) -> Bool {
  swung = arc(pivot, turn(rows, taken, at))
  is_moved(fix.position, run.reading, arm(rows, mount, taken)) and any lag: Int {
    may_be_lag(lag, rows, sensor, run, taken)
      and fix.slack <= swung + arc(pivot + mount.length(), lag) + travelled
  }
}

// That's a recent turn. A reading that the log begins with may be older than the log, so until it's
// 20 seconds old it also gets an early one.
pub spec fn may_be_lag(angle: Int, rows: [Row], sensor: Int, run: Run, taken: Int) -> Bool {
  is_recent_turn(angle, rows, sensor, run, taken)
    or (run.first == 0 and is_recent(rows, 0, taken) and any early: Int {
      is_early_turn(early, rows, sensor) and is_recent_turn(angle - early, rows, sensor, run, taken)
    })
}

// The turn from one of the run's rows in the last 20 seconds, and the missed turn of one.
pub spec fn is_recent_turn(angle: Int, rows: [Row], sensor: Int, run: Run, taken: Int) -> Bool {
  angle == 0 or any row in run.first..=taken {
    is_recent(rows, row, taken) and any after in run.first..=taken {
      is_recent(rows, after, taken)
        and may_be_missed(angle - turn(rows, row, taken), rows, sensor, after)
    }
  }
}

spec fn is_recent(rows: [Row], row: Int, taken: Int) -> Bool {
  time(rows, taken) - time(rows, row) < 20_000
}

// The turn to a row in the log's first 10 seconds, and the missed turn just after one.
pub spec fn is_early_turn(angle: Int, rows: [Row], sensor: Int) -> Bool {
  angle == 0 or any row in 0..rows.size {
    is_early(rows, row) and any after in 1..=rows.size {
      is_early(rows, after - 1) and may_be_missed(angle - turn(rows, row, 0), rows, sensor, after)
    }
  }
}

spec fn is_early(rows: [Row], row: Int) -> Bool { time(rows, row) - time(rows, 0) < 10_000 }

// An untimed reading may be from any time in the missing rows, up to 20 seconds back.
pub spec fn missed_time(rows: [Row], sensor: Int, at: Int) -> Int {
  if is_untimed(rows, sensor, at) { min(time(rows, at) - time(rows, at - 1), 20_000) } else { 0 }
}

// Its missed turn is the turn across them, or that on either side kept up for the missed time. It's
// never over half a turn, and no other reading has one.
pub spec fn may_be_missed(angle: Int, rows: [Row], sensor: Int, at: Int) -> Bool {
  length = missed_time(rows, sensor, at)
  is_from_side = any far in 0..rows.size {
    (is_side_before(rows, sensor, at, far) and is_kept_up(angle, rows, at - 1, far, length))
      or (is_side_after(rows, sensor, at, far) and is_kept_up(angle, rows, at, far, length))
  }

  angle <= 0
    or (is_untimed(rows, sensor, at)
      and angle <= 3_141_592_654
      and (angle <= turn(rows, at - 1, at) or is_from_side))
}

// A side has the fewest rows that last as long as the missed time, unless the log's end or other
// missing rows cut it short. `far` is its farthest row.
spec fn is_side_before(rows: [Row], sensor: Int, at: Int, far: Int) -> Bool {
  start = time(rows, at - 1) - missed_time(rows, sensor, at)
  far < at - 1
    and time(rows, far + 1) > start
    and (time(rows, far) <= start or far == 0 or is_untimed(rows, sensor, far))
}

spec fn is_side_after(rows: [Row], sensor: Int, at: Int, far: Int) -> Bool {
  end = time(rows, at) + missed_time(rows, sensor, at)
  far > at
    and time(rows, far - 1) < end
    and (time(rows, far) >= end or far == rows.size - 1 or is_untimed(rows, sensor, far + 1))
}

// The side from `near` to `far` has a turn that's this wide, once it's scaled to the `length`.
pub spec fn is_kept_up(angle: Int, rows: [Row], near: Int, far: Int, length: Int) -> Bool {
  seen = (time(rows, far) - time(rows, near)).abs()
  seen > 0 and any row in min(near, far)..=max(near, far) {
    angle <= turn(rows, row, near) * length / seen
  }
}

// An old reading may have gone on at the lesser of its last two speeds, in its missed time too.
pub spec fn travel(rows: [Row], sensor: Int, mount: Mount, all: [Run], nth: Int, at: Int) -> Int {
  if nth < 2 or nth >= all.size { return 0 }
  slower =
    min(speed(rows, mount, all[nth - 2], all[nth - 1]), speed(rows, mount, all[nth - 1], all[nth]))
  first = all[nth].first
  slower * (time(rows, at) - time(rows, first) + missed_time(rows, sensor, first)) / 1000
}

// Or it may have gone as far as both its own next reading and another sensor's latest show. For an
// untimed reading, that's since the row before the missing ones.
pub spec fn is_seen_travel(
  seen: Int,
  rows: [Row],
  sensor: Int,
  mount: Mount,
  all: [Run],
  nth: Int,
  taken: Int,
  at: Int,
) -> Bool {
  if seen == 0 { return true }
  run = all.get(nth) else return false
  next = all.get(nth + 1) else return false
  (from, to) = (arm(rows, mount, taken), arm(rows, mount, next.first))
  north = (next.reading.north - to.north) - (run.reading.north - from.north)
  east = (next.reading.east - to.east) - (run.reading.east - from.east)
  since = if taken == run.first and is_untimed(rows, sensor, taken) { taken - 1 } else { taken }
  at != since and is_as_long(north, east, seen) and any other: Int {
    any before: Point {
      any now: Point {
        is_latest_reading(rows, other, before, since)
          and is_latest_reading(rows, other, now, at)
          and is_as_long(now.north - before.north, now.east - before.east, seen)
      }
    }
  }
}

pub spec fn is_latest_reading(rows: [Row], sensor: Int, reading: Point, at: Int) -> Bool {
  any row in 0..=at {
    is_latest(rows, sensor, row, at) and reading_at(rows, sensor, row) == reading
  }
}

spec fn is_as_long(north: Int, east: Int, length: Int) -> Bool {
  is_int(north) and is_int(east) and length <= Point { north, east }.length()
}

pub spec fn speed(rows: [Row], mount: Mount, before: Run, after: Run) -> Int {
  (from, to) = (arm(rows, mount, before.first), arm(rows, mount, after.first))
  north = (after.reading.north - to.north) - (before.reading.north - from.north)
  east = (after.reading.east - to.east) - (before.reading.east - from.east)
  wait = time(rows, after.first) - time(rows, before.first)
  if wait <= 0 or not (is_int(north) and is_int(east)) { return 0 }
  Point { north, east }.length() * 1000 / wait
}

spec fn is_int(number: Int) -> Bool { Int.min_value() <= number <= Int.max_value() }

pub spec fn is_moved(position: Point, reading: Point, step: Point) -> Bool {
  position.north + step.north == reading.north and position.east + step.east == reading.east
}

pub spec fn arm(rows: [Row], mount: Mount, at: Int) -> Point {
  opaque
  mount.arm(rows.get(at)?.heading else 0.0)
}

spec fn arc(radius: Int, angle: Int) -> Int { (radius * angle).ceil_div(1_000_000_000) }

spec fn turn(rows: [Row], from: Int, to: Int) -> Int {
  turn_size(rows.get(from)?.heading else 0.0, rows.get(to)?.heading else 0.0)
}

spec fn time(rows: [Row], at: Int) -> Int { rows.get(at)?.time else 0 }

proof fn placed_when_new(
  fix: Fix,
  rows: [Row],
  sensor: Int,
  mount: Mount,
  pivot: Int,
  all: [Run],
  nth: Int,
  at: Int,
) {
  require 0 <= nth < all.size, 0 <= at < rows.size, rows[at].heading.is_finite(), pivot >= 0
  require is_run(all[nth], rows, sensor), is_new(rows, sensor, at)
  require is_placed(fix, rows, sensor, mount, pivot, all, nth, at, at)
  claim is_moved_in(fix, rows, sensor, mount, at)
  claim if not is_untimed(rows, sensor, at) { fix.slack == 0 }

  prove is_untimed(rows, sensor, at) or fits(fix, rows, sensor, mount, pivot, all[nth], at, at, 0)
}
