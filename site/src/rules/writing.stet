// Writes a log in the form that reading.stet reads.
import csv
import ./calendar { date }
import ./geometry { metres }
import ./log { Log, source_letter }
import ./units { clock, day }

pub fn write_log(log: Log) -> Text {
  var out = csv.Writer.for_programs(',', line_ending: :lf)
  for sensor in log.sensors {
    (forward, starboard) = (metres(sensor.mount.forward), metres(sensor.mount.starboard))
    out.write_row([
      "sensor",
      sensor.name,
      sensor.kind.name,
      "{forward}",
      "{starboard}",
      source_letter(sensor.source),
    ])
  }

  if log.left_out is some(it) { out.write_row(["left out", "{it.count}", "{it.first_line}"]) }
  titles = log.sensors.flat_map(sensor => ["{sensor.name} north", "{sensor.name} east"])
  out.write_row(["time", "heading"] + titles)
  is_one_day = log.rows.all(row => row.time < day)
  for row in log.rows {
    if log.has_dates {
      out.write_cell("{date(row.time)}T{clock(row.time)}Z")
    } else if is_one_day {
      out.write_cell(clock(row.time))
    } else {
      out.write_cell((F64(row.time) / 1000.0).to_fixed(3))
    }

    out.write_cell("{row.heading}")
    for reading in row.readings {
      out.write_cell(reading.map(point => metres(point.north).to_fixed(3)) else "")
      out.write_cell(reading.map(point => metres(point.east).to_fixed(3)) else "")
    }

    out.end_row()
  }

  "# sensor, name, kind, metres forward, metres to starboard, source\n{out.take_text()}"
}
