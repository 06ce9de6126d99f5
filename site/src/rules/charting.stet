// Gives the sensors that are in degrees their readings in metres.
import ./earth { Coordinates, chart, middle_of }
import ./geometry { Mount, Point }
import ./log { Log, Row, has_degrees }

// Where the chart's metres are from, or none if there's no reading in degrees. Sensors in metres
// are lined up where the ship is in the trusted minute, so that's where the chart has to be truest.
pub fn chart_center(log: Log) -> Coordinates? {
  claim result is none or has_degrees(log.sensors)

  if not has_degrees(log.sensors) { return none }
  if log.sensors.any(it => it.frame != :degrees)
      and middle_of(places_in(log, log.minute_rows())) is some(center) {
    return center
  }

  middle_of(places_in(log, List.filled_by(log.rows.size, at => at)))
}

// A sensor's latest reading counts in each row, so that a slow one has as much say as a fast one.
fn places_in(log: Log, rows: [Int]) -> List<Coordinates> {
  var places = List<Coordinates>()
  for sensor in 0..log.sensors.size {
    var latest: Coordinates? = none
    for at in rows {
      latest = log.rows[at].coordinates[sensor] else latest
      if latest is some(place) { places.push(place) }
    }
  }

  places
}

pub fn charted(log: Log, center: Coordinates) -> Log {
  claim identical(result, Log { ..log, rows: result.rows }) and result.rows.size == log.rows.size
  claim every at, row in result.rows {
    row.time == log.rows[at].time
      and row.readings.size == log.sensors.size
      and every i, sensor in log.sensors {
        sensor.frame == :degrees or log.rows[at].readings.get(i) == some(row.readings[i])
      }
  }

  columns = List.filled_by(log.sensors.size, sensor => column_of(log, sensor, center))
  rows = List.filled_by(log.rows.size, at => Row {
    ..log.rows[at],
    readings: columns.map(column => column[at]),
  })

  Log { ..log, rows }
}

fn column_of(log: Log, sensor: Int, center: Coordinates) -> List<Point?> {
  claim log.sensors[sensor].frame == :degrees
    or (result.size == log.rows.size
      and every at, reading in result { log.rows[at].readings.get(sensor) == some(reading) })

  if log.sensors[sensor].frame != :degrees { return log.rows.map(row => row.readings[sensor]) }
  var column = List<Point?>(), latest: Coordinates? = none, reading = Point {}
  for row in log.rows {
    // A repeat has to stay the very same reading, though the heading has changed.
    if row.coordinates[sensor] is some(place) and place != latest {
      (latest, reading) = (place, reading_of(place, center, log.sensors[sensor].mount, row.heading))
    }

    column.push(if row.coordinates[sensor] is none { none } else { reading })
  }

  column
}

// Away from the center, true north isn't straight up the chart. The vote takes off a sensor's arm
// as if it were, so this makes up the difference, which is about a millimetre for each 100 m away.
fn reading_of(place: Coordinates, center: Coordinates, mount: Mount, heading: F64) -> Point {
  found = chart(place, center)
  mount.to_reference(found.point, heading + found.north).plus(mount.arm(heading))
}
