import ./geometry { Mount, Point }
import ./helpers { labels, log_of, mount_at, three_sensors }
import ./log { Log }

// The log with these sensors' readings rounded to whole metres.
fn rounded(take log: Log, sensors: [Int]) -> Log {
  for edit row in log.rows {
    for i in sensors {
      row.readings[i] = row.readings[i].map(
        it => Point.from_metres((F64(it.north) / 1000.0).round(), (F64(it.east) / 1000.0).round())
      )
    }
  }

  log
}

// Two minutes in which the ship turns about `pivot`, which stays at `spot`.
fn turning(pivot: Mount, spot: Point, heading: fn(Int) -> F64) -> Log {
  var sensors = three_sensors
  sensors[0].mount = Mount { forward: 30_000 }
  sensors[1].mount = Mount { forward: -30_000 }
  sensors[2].mount = Mount { starboard: 10_000 }
  headings = List.filled_by(120, at => heading(at).floor_mod(360.0))
  log_of(
    sensors,
    120,
    at => headings[at],
    (_, at) => spot.minus(mount_at(pivot, Point {}, headings[at])),
  )
}

test "a turn in whole metres casts no suspicion on the sensor that the ship turns about" {
  log = rounded(turning(Mount { forward: 30_000 }, Point {}, at => F64(at)), [0, 1, 2])
  expect log.rows[30].readings
    == [Point {}, Point.from_metres(-52.0, -30.0), Point.from_metres(-31.0, -6.0)]
  expect labels(log) == []
}
