// Moves one sensor's readings to the reference point, for every row of a log.
//
// A slow sensor's column has blanks or repeats between its readings. Moving an old reading with a
// new heading would make that sensor look wrong in every turn. So a reading keeps the heading that
// it was taken at, and is given slack for how far the ship may have moved since.
import ./geometry { Mount, Point, metre, turn_between }
import ./log { Log, Row, second }
import ./vote { Fix, widest_margin }

// A reading that's repeated for longer than this is taken to be the sensor's present answer.
pub const longest_hold = 10 * second

// The ship may turn about any point this near the reference point, or as far out as any sensor.
const least_reach = 50 * metre

// `first_row` is where the sensor began to give this very reading.
pub data Placed { reading: Point, first_row: Int, fix: Fix }

// A reading that differs from the one before it. Its speeds are in millimetres a second.
data Fresh { row: Int, reading: Point, position: Point, speed: Int = 0, earlier_speed: Int = 0 }

// The result has an item for each row, which is none where the sensor is silent.
pub fn track(log: Log, sensor: Int) -> List<Placed?> {
  (mount, source) = (log.sensors[sensor].mount, log.sensors[sensor].source)
  reach = max(least_reach, log.sensors.map(each => each.mount.arm(0.0).length()).max() else 0)
  var placed = List<Placed?>(), latest: Fresh? = none
  for at, stated_at in stated_rows(log.rows, sensor) {
    stated = stated_at else {
      placed.push(none)
      continue
    }

    reading = log.rows[stated].readings[sensor] else panic("a stated row has a reading")
    fresh = match latest {
      some(same) if same.reading == reading => same
      else => freshen(log.rows, stated, reading, mount, latest)
    }

    is_repeat = log.rows[stated].time - log.rows[fresh.row].time <= longest_hold
    taken = log.rows[if is_repeat { fresh.row } else { stated }]
    speed = if is_repeat { min(fresh.speed, fresh.earlier_speed) } else { 0 }
    position = mount.to_reference(reading, taken.heading)
    fix = Fix { source, position, slack: slack(taken, log.rows[at], reach, speed) }
    placed.push(Placed { reading, first_row: fresh.row, fix })
    latest = fresh
  }

  placed
}

// Two speeds are kept, and the lesser is used, so that a jump isn't taken for the ship's travel.
fn freshen(rows: [Row], row: Int, reading: Point, mount: Mount, earlier: Fresh?) -> Fresh {
  position = mount.to_reference(reading, rows[row].heading)
  before = earlier else return Fresh { row, reading, position }
  speed =
    position.minus(before.position).length() * second / (rows[row].time - rows[before.row].time)
  Fresh { row, reading, position, speed, earlier_speed: before.speed }
}

fn slack(taken: Row, now: Row, reach: Int, speed: Int) -> vote.Margin {
  swing = F64(reach) * turn_between(taken.heading, now.heading).abs().to_radians()
  travel = F64(speed) * F64(now.time - taken.time) / F64(second)
  (swing + travel).ceil().to_int_clamped(0, widest_margin)
}

// For each row, the row whose reading stands for it. Blanks are bridged only at the sensor's usual
// pace, so one that drops out loses its vote at once.
fn stated_rows(rows: [Row], sensor: Int) -> List<Int?> {
  var filled = List<Int>(), stated = List<Int?>()
  for at, row in rows {
    if row.readings[sensor] is not none { filled.push(at) }
    stated.push(row.readings[sensor].map(_ => at))
  }

  if filled.size < 2 { return stated }
  waits = List.filled_by(filled.size - 1, i => rows[filled[i + 1]].time - rows[filled[i]].time)
  usual_wait = waits.sorted()[(waits.size - 1) / 2]
  for i, wait in waits {
    if wait > min(longest_hold, usual_wait * 3 / 2) { continue }
    for at in filled[i]..filled[i + 1] { stated[at] = filled[i] }
  }

  stated
}
