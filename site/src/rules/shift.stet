// Finds the step from a sensor's own origin to the anchors' grid.
//
// An old reading is behind a ship that turns or travels, and a shift that took in that lag would
// make the sensor look wrong for the rest of the log. So two sensors are compared as of the same
// instant.
import ./course { Course, part_of }
import ./geometry { Point }
import ./log { Log, Row }
import ./median { midway_median }
import ./placed { Placed }
import ./vote { Fix, every_source }

// The step from the sensor to an anchor. `slack` is how far out of date that may be, and `age` is
// the time between the two readings.
data Difference { step: Point, slack: Int, age: Int }

// The median difference in these rows, or none if the sensor never votes beside an anchor in them.
pub fn shift_for(
  log: Log,
  tracks: [List<Placed?>],
  sensor: Int,
  anchors: [Int],
  rows: [Int],
) -> Point? {
  all = rows.filter_map(at => from_anchors(log, tracks, sensor, anchors, at))
  if all.is_empty() { return none }
  steps = freshest(all).map(it => it.step)
  Point {
    north: midway_median(steps.map(it => it.north)),
    east: midway_median(steps.map(it => it.east)),
  }
}

// These are the freshest quarter, and any as fresh. The tenth that may be wild can't sway so many.
fn freshest(all: [Difference]) -> List<Difference> {
  limit = all.map(it => (it.slack, it.age)).sorted()[(all.size - 1) / 4]
  all.filter(it => (it.slack, it.age) <= limit)
}

// Anchors that share a source weigh as one.
fn from_anchors(
  log: Log,
  tracks: [List<Placed?>],
  sensor: Int,
  anchors: [Int],
  at: Int,
) -> Difference? {
  average(
    every_source.filter_map(
      source => average(
        anchors
          .filter(anchor => log.sensors[anchor].source == source)
          .filter_map(anchor => difference(log.rows, tracks[sensor], tracks[anchor], at))
      )
    )
  )
}

// It's always rounded down, so that it doesn't depend on where an origin is.
fn average(all: [Difference]) -> Difference? {
  if all.is_empty() { return none }
  Difference {
    step: Point {
      north: all.sum(it => it.step.north).floor_div(all.size),
      east: all.sum(it => it.step.east).floor_div(all.size),
    },
    slack: try all.map(it => it.slack).max(),
    age: try all.map(it => it.age).max(),
  }
}

// It goes back to when the older of this row's two readings was taken, or else the newer. If
// neither sensor has a reading on each side of the other's, there's only how they stand.
fn difference(rows: [Row], own: [Placed?], anchor: [Placed?], at: Int) -> Difference? {
  (from, to) = (try own[at], try anchor[at])
  age = (rows[to.taken_row].time - rows[from.taken_row].time).abs()
  for row in [from.taken_row, to.taken_row].sorted() {
    start = fix_at(rows, own, row) else continue
    end = fix_at(rows, anchor, row) else continue
    return between(start, end, if is_taken(own, row) and is_taken(anchor, row) { 0 } else { age })
  }

  between(from.fix, to.fix, age)
}

fn between(from: Fix, to: Fix, age: Int) -> Difference {
  Difference { step: to.position.minus(from.position), slack: from.slack + to.slack, age }
}

fn is_taken(track: [Placed?], at: Int) -> Bool { track[at]?.taken_row == at }

// What a sensor would have given in this row, going by its readings on each side.
fn fix_at(rows: [Row], track: [Placed?], at: Int) -> Fix? {
  if is_taken(track, at) { return track[at]?.fix }
  first = try (try track[..=at].last_where(it => it is not none))?.taken_row
  next = try (try track[at..].first_where(it => (it?.taken_row else at) > at))
  before = try track[first]?.fix
  step = part_of(
    next.fix.position.minus(before.position),
    course(rows[first]),
    course(rows[at]),
    course(rows[next.taken_row]),
  )
  Fix { ..before, position: before.position.plus(step), slack: max(before.slack, next.fix.slack) }
}

fn course(row: Row) -> Course { Course { time: row.time, heading: row.heading } }
