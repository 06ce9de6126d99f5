// The log that's open, and all that's worked out from it.
import ./rules/findings
import ./rules/geometry { Mount }
import ./rules/incidents { Incident }
import ./rules/log { Log }
import ./rules/replay { replay }
import ./rules/simulator { simulate }
import ./rules/vote { Margin, Source }
import ./viewport

pub var incident = Incident.bad_night
pub var tolerance: Margin = 3000

// These start as the log's own. Changing them changes the vote, and never the readings.
pub var sensors = simulator.sensors

live recorded = simulate(incidents.plan(@incident))

pub live title = @incident.title
pub live are_sensors_changed = @sensors != @recorded.sensors
pub live log = Log { sensors: @sensors, rows: @recorded.rows }
pub live times = @recorded.rows.map(row => row.time)
pub live instants = replay(@log, @tolerance)
pub live found = findings.findings(@instants, @sensors.size, @tolerance)

pub fn simulate_incident(chosen: Incident) {
  @incident = chosen
  restore_sensors()
  viewport.reset()
}

pub fn set_tolerance(chosen: Margin) { @tolerance = chosen }

pub fn set_mount(sensor: Int, mount: Mount) { @sensors[sensor].mount = mount }

pub fn set_source(sensor: Int, source: Source) { @sensors[sensor].source = source }

pub fn restore_sensors() { @sensors = @recorded.sensors }
