// Finds the step from a sensor's own origin to the anchors' grid.
//
// An old reading is behind a ship that turns or travels, and a shift that took in that lag would
// make the sensor look wrong for the rest of the log. So two sensors are compared as of the same
// instant.
import ./geometry { Point, mean }
import ./log { Log, Row }
import ./track { Placed }
import ./vote { every_source }

// The step from the sensor to an anchor. `slack` is how far out of date that may be, and `age` is
// the time between the two readings.
data Difference { step: Point, slack: Int, age: Int }

// The median difference in these rows, or none if the sensor never votes beside an anchor in them.
pub fn shift_for(
  log: Log,
  tracks: [List<Placed?>],
  sensor: Int,
  anchors: [Int],
  rows: [Int],
) -> Point? {
  all = rows.filter_map(at => from_anchors(log, tracks, sensor, anchors, at))
  if all.is_empty() { return none }
  steps = freshest(all).map(it => it.step)
  Point { north: median(steps.map(it => it.north)), east: median(steps.map(it => it.east)) }
}

// These are the freshest quarter, and any as fresh. The tenth that may be wild can't sway so many.
fn freshest(all: [Difference]) -> List<Difference> {
  limit = all.map(it => (it.slack, it.age)).sorted()[(all.size - 1) / 4]
  all.filter(it => (it.slack, it.age) <= limit)
}

fn median(numbers: [Int]) -> Int {
  in_order = numbers.sorted()
  (in_order[(numbers.size - 1) / 2] + in_order[numbers.size / 2]).floor_div(2)
}

// Anchors that share a source weigh as one.
fn from_anchors(
  log: Log,
  tracks: [List<Placed?>],
  sensor: Int,
  anchors: [Int],
  at: Int,
) -> Difference? {
  average(
    every_source.filter_map(
      source => average(
        anchors
          .filter(anchor => log.sensors[anchor].source == source)
          .filter_map(anchor => difference(log.rows, tracks[sensor], tracks[anchor], at))
      )
    )
  )
}

// It's worked out from the first, so that how it's rounded doesn't depend on where an origin is.
fn average(all: [Difference]) -> Difference? {
  first = try all.first()?.step
  Difference {
    step: first.plus(try mean(all.map(it => it.step.minus(first)))),
    slack: try all.map(it => it.slack).max(),
    age: try all.map(it => it.age).max(),
  }
}

// Of the two readings that vote in this row, it goes back to when the older was taken.
fn difference(rows: [Row], own: [Placed?], anchor: [Placed?], at: Int) -> Difference? {
  older = min(try own[at]?.taken, try anchor[at]?.taken)
  as_they_stand(rows, own, anchor, older) else as_they_stand(rows, own, anchor, at)
}

fn as_they_stand(rows: [Row], own: [Placed?], anchor: [Placed?], at: Int) -> Difference? {
  (from, to) = (try own[at], try anchor[at])
  Difference {
    step: to.fix.position.minus(from.fix.position),
    slack: from.fix.slack + to.fix.slack,
    age: (rows[to.taken].time - rows[from.taken].time).abs(),
  }
}
