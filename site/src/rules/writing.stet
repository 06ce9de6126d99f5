// Writes a log in the form that reading.stet reads.
import csv
import ./calendar { date }
import ./earth { in_degrees }
import ./geometry { metres }
import ./log { Log, source_letter }
import ./units { clock, day }

pub fn write_log(log: Log) -> Text {
  var out = csv.Writer.for_programs(',', line_ending: :lf)
  for sensor in log.sensors {
    (forward, starboard) = (metres(sensor.mount.forward), metres(sensor.mount.starboard))
    out.write_row([
      "sensor",
      sensor.name,
      sensor.kind.name,
      "{forward}",
      "{starboard}",
      source_letter(sensor.source),
    ])
  }

  for sensor in log.sensors {
    if sensor.frame == :own_origin { out.write_row(["origin", sensor.name]) }
  }

  is_one_day = log.rows.all(row => row.time < day)
  if log.minute is some(start) {
    out.write_row(["minute", time_cell(start, log.has_dates, is_one_day)])
  }

  if log.left_out is some(it) { out.write_row(["left out", "{it.count}", "{it.first_line}"]) }
  titles = log.sensors.flat_map(sensor => if sensor.frame == :degrees {
    ["{sensor.name} latitude", "{sensor.name} longitude"]
  } else {
    ["{sensor.name} north", "{sensor.name} east"]
  })

  out.write_row(["time", "heading"] + titles)
  for row in log.rows {
    out.write_cell(time_cell(row.time, log.has_dates, is_one_day))
    out.write_cell("{row.heading}")
    for sensor, reading in row.readings {
      if row.coordinates.get(sensor) is some(some(place)) {
        out.write_cell("{in_degrees(place.latitude)}")
        out.write_cell("{in_degrees(place.longitude)}")
        continue
      }

      out.write_cell(reading.map(point => metres(point.north).to_fixed(3)) else "")
      out.write_cell(reading.map(point => metres(point.east).to_fixed(3)) else "")
    }

    out.end_row()
  }

  "# sensor, name, kind, metres forward, metres to starboard, source\n{out.take_text()}"
}

fn time_cell(time: Int, has_dates: Bool, is_one_day: Bool) -> Text {
  if has_dates { return "{date(time)}T{clock(time)}Z" }
  if is_one_day { clock(time) } else { (F64(time) / 1000.0).to_fixed(3) }
}
