// Gives the sensors that are in degrees their readings in metres.
import ./earth { Coordinates, chart, middle_of }
import ./geometry { Mount, Point }
import ./log { Log, has_degrees }

// Where the chart's metres are from, or none if there's no reading in degrees. Sensors in metres
// are lined up where the ship is in the trusted minute, so that's where the chart has to be truest.
pub fn chart_center(log: Log) -> Coordinates? {
  if not has_degrees(log.sensors) { return none }
  if log.sensors.any(it => it.frame != :degrees)
      and middle_of(places_in(log, log.minute_rows())) is some(center) {
    return center
  }

  middle_of(places_in(log, List.filled_by(log.rows.size, at => at)))
}

// A sensor's latest reading counts in each row, so that a slow one has as much say as a fast one.
fn places_in(log: Log, rows: [Int]) -> List<Coordinates> {
  var places = List<Coordinates>()
  for sensor in 0..log.sensors.size {
    var latest: Coordinates? = none
    for at in rows {
      latest = log.rows[at].coordinates[sensor] else latest
      if latest is some(place) { places.push(place) }
    }
  }

  places
}

pub fn charted(take log: Log, center: Coordinates) -> Log {
  for i, sensor in copy log.sensors {
    if sensor.frame != :degrees { continue }
    var latest: Coordinates? = none, reading = Point {}
    for edit row in log.rows {
      place = row.coordinates[i] else continue

      // A repeat has to stay the very same reading, though the heading has changed.
      if place != latest {
        (latest, reading) = (place, reading_of(place, center, sensor.mount, row.heading))
      }

      row.readings[i] = reading
    }
  }

  log
}

// Away from the center, true north isn't straight up the chart. The vote takes off a sensor's arm
// as if it were, so this makes up the difference, which is about a millimetre for each 100 m away.
fn reading_of(place: Coordinates, center: Coordinates, mount: Mount, heading: F64) -> Point {
  found = chart(place, center)
  mount.to_reference(found.point, heading + found.north).plus(mount.arm(heading))
}
