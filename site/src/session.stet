// The log that's open, and all that's worked out from it.
import ./rules/findings
import ./rules/incidents { Incident }
import ./rules/replay { replay }
import ./rules/simulator { simulate }
import ./rules/vote { Margin }
import ./viewport

pub var incident = Incident.bad_night
pub var tolerance: Margin = 3000

pub live log = simulate(incidents.plan(@incident))
pub live sensors = @log.sensors
pub live times = @log.rows.map(row => row.time)
pub live instants = replay(@log, @tolerance)
pub live title = @incident.title
pub live found = findings.findings(@instants, @sensors.size, @tolerance)

pub fn simulate_incident(chosen: Incident) {
  @incident = chosen
  viewport.reset()
}
