// Moves one sensor's readings to the reference point, for every row of a log.
//
// A slow sensor's column has blanks or repeats between its readings. Moving an old reading with a
// new heading would make that sensor look wrong in every turn. So a reading keeps the heading that
// it was taken at, and is given slack for how far the ship may have moved since.
import ./geometry { Mount, Point, metre, turn_between }
import ./log { Log, Row, second }
import ./vote { Fix, widest_margin }

// A reading that's repeated for longer than this is taken to be the sensor's present answer, and
// none stands over blanks for longer.
pub const longest_hold = 10 * second

// The ship may turn about any point this near the reference point, or as far out as any sensor.
const least_reach = 50 * metre

// `first_row` is where the sensor began to give this very reading, and `has_changed` says that it
// gave another before. `swung` is the part of the fix's slack that's for the ship's turn since the
// reading was taken.
pub data Placed { reading: Point, first_row: Int, has_changed: Bool, fix: Fix, swung: Int }

// A reading that differs from the one before it. Its speeds are in millimetres a second.
data Fresh {
  row: Int,
  reading: Point,
  position: Point,
  is_change: Bool = false,
  speed: Int = 0,
  earlier_speed: Int = 0,
}

// The result has an item for each row, which is none where the sensor is silent.
pub fn track(log: Log, sensor: Int) -> List<Placed?> {
  (rows, mount) = (log.rows[..], log.sensors[sensor].mount)
  reach = max(least_reach, log.sensors.map(each => each.mount.length()).max() else 0)
  pace = usual_pace(rows, sensor)
  var placed = List<Placed?>(), latest: Fresh? = none
  for at, stated_at in stated_rows(rows, sensor) {
    stated = stated_at else {
      placed.push(none)
      continue
    }

    reading = rows[stated].readings[sensor] else panic("a stated row has a reading")
    fresh = freshen(rows, stated, reading, mount, latest)
    is_held = rows[stated].time - rows[fresh.row].time <= longest_hold
    taken = rows[if is_held { fresh.row } else { stated }]
    swung = swing(reach, taken, rows[at])
    var slack = swung
    if is_held { slack += fresh.travel(rows[at].time - taken.time) }

    // The log doesn't show just when such a reading was taken, or so at what heading.
    if not is_held or fresh.row == 0 {
      slack += widest_swing(reach + mount.length(), rows, stated, pace)
    }

    fix = Fix {
      source: log.sensors[sensor].source,
      position: mount.to_reference(reading, taken.heading),
      slack: min(slack, widest_margin),
    }

    placed.push(Placed { reading, first_row: fresh.row, has_changed: fresh.is_change, fix, swung })
    latest = fresh
  }

  placed
}

fn freshen(rows: [Row], row: Int, reading: Point, mount: Mount, earlier: Fresh?) -> Fresh {
  position = mount.to_reference(reading, rows[row].heading)
  before = earlier else return Fresh { row, reading, position }
  if before.reading == reading { return before }
  wait = rows[row].time - rows[before.row].time
  speed = position.minus(before.position).length() * second / wait
  Fresh { row, reading, position, is_change: true, speed, earlier_speed: before.speed }
}

// This goes by the lesser of the last two speeds, so that a jump isn't taken for the ship's travel.
fn Fresh.travel(self, wait: Int) -> Int { min(@speed, @earlier_speed) * wait / second }

// The farthest that a point moves between two rows, if it's this far from the pivot.
fn swing(radius: Int, from: Row, to: Row) -> Int {
  angle = turn_between(from.heading, to.heading).abs().to_radians()
  (F64(radius) * angle).ceil().to_int_clamped()
}

// The same, between one row and any that's less than `within` from it.
fn widest_swing(radius: Int, rows: [Row], at: Int, within: Int) -> Int {
  from = rows.partition_point(row => row.time <= rows[at].time - within)
  to = rows.partition_point(row => row.time < rows[at].time + within)
  rows[from..to].map(row => swing(radius, row, rows[at])).max() else 0
}

// How long a sensor usually takes to give a different reading.
fn usual_pace(rows: [Row], sensor: Int) -> Int {
  var changes = List<Int>(), latest: Point? = none
  for row in rows {
    reading = row.readings[sensor] else continue
    if latest is some(before) and before != reading { changes.push(row.time) }
    latest = reading
  }

  min(longest_hold, median(waits_between(changes)) else longest_hold)
}

fn waits_between(times: [Int]) -> List<Int> {
  List.filled_by(max(0, times.size - 1), i => times[i + 1] - times[i])
}

fn median(waits: [Int]) -> Int? { waits.sorted().get((waits.size - 1) / 2) }

// For each row, the row whose reading stands for it. A reading stands over blanks until the next is
// due, or until it comes if that's only a little late.
fn stated_rows(rows: [Row], sensor: Int) -> List<Int?> {
  var filled = List<Int>(), stated = List<Int?>()
  for at, row in rows {
    if row.readings[sensor] is not none { filled.push(at) }
    stated.push(row.readings[sensor].map(_ => at))
  }

  waits = waits_between(filled.map(at => rows[at].time))
  usual_wait = median(waits) else return stated
  longest_wait = min(longest_hold, usual_wait * 3 / 2)

  // A sensor that has no blanks while it keeps its pace is due in every row, even an early one.
  skips_rows = List
    .filled_by(waits.size, i => i)
    .any(i => waits[i] <= usual_wait and filled[i + 1] > filled[i] + 1)
  for i, read_at in filled {
    is_next_in_time = waits.get(i) is some(wait) and wait <= longest_wait
    for at in read_at + 1..(filled.get(i + 1) else rows.size) {
      age = rows[at].time - rows[read_at].time
      is_due = not skips_rows or age >= usual_wait
      if age > longest_hold or (is_due and not is_next_in_time) { break }
      stated[at] = read_at
    }
  }

  stated
}
