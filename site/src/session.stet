// The log that's open, and all that's worked out from it.
import ./chart/span { Span }
import ./playback
import ./rules/calendar { calendar_of }
import ./rules/findings
import ./rules/geometry { Mount }
import ./rules/incidents { Incident }
import ./rules/lineup { line_up }
import ./rules/log { Log, Sensor }
import ./rules/replay { replay }
import ./rules/simulator { Plan, Planted, simulate }
import ./rules/slack_note { slack_note }
import ./rules/vote { Margin, Source }
import ./viewport

// The person's own log. It's kept, with any changes to its sensors, while they look at a
// simulation.
pub data OwnLog { name: Text, log: Log }

pub var own: OwnLog? = none
var own_sensors: List<Sensor> = []

// This is none while their own log is open.
pub var incident: Incident? = Incident.bad_night

// Each incident keeps its own changes. These have an item for each.
const given_plans = Incident.all.map(incidents.plan)
var plans = given_plans
var simulated_sensors = Incident.all.map(_ => simulator.sensors)

live shown = Int(@incident else Incident.bad_night)
pub live plan = @plans[@shown]

// Whether a reload would lose anything.
pub live has_work =
  @own is not none or @plans != given_plans or @simulated_sensors.any(it => it != simulator.sensors)

pub var tolerance: Margin = 3000

live recorded = if @is_simulated {
  simulate(@plan)
} else {
  @own?.log else panic("only a log that has been read can be chosen")
}

// These start as the log's own. Changing them changes the vote, and never the readings.
pub live sensors = if @is_simulated { @simulated_sensors[@shown] } else { @own_sensors }

pub live is_simulated = @incident is not none
pub live title = @incident.map(it => Text(it.title)) else @own?.name else ""
pub live is_plan_changed = @is_simulated and @plan != given_plans[@shown]
pub live are_sensors_changed = @sensors != @recorded.sensors
pub live log = Log { ..@recorded, sensors: @sensors }
pub live calendar = calendar_of(@recorded)
pub live times = @recorded.rows.map(row => row.time)
pub live lined = line_up(@log, @tolerance)
pub live instants = replay(@lined.log, @tolerance)
pub live found = findings.findings(@instants, @lined, @tolerance)
pub live note = slack_note(@instants, @tolerance)

pub live gaps = @found
  .filter(it => it.event is :no_rows(_))
  .map(it => Span { from: it.onset(@instants), to: @times[it.rows.last] })

pub fn choose(chosen: Incident?) {
  @incident = chosen
  playback.pause()
  viewport.reset()
}

pub fn open(opened: OwnLog) {
  (@own, @own_sensors) = (opened, opened.log.sensors)
  choose(none)
}

pub fn set_plan(changed: Plan) { @plans[@shown] = changed }

pub fn plant(fault: Planted) { @plans[@shown].planted.push(fault) }

pub fn replant(index: Int, fault: Planted) { @plans[@shown].planted[index] = fault }

pub fn remove_planted(index: Int) { _ = @plans[@shown].planted.remove(index) }

pub fn restore_plan() { set_plan(given_plans[@shown]) }

pub fn set_tolerance(chosen: Margin) { @tolerance = chosen }

pub fn set_mount(index: Int, mount: Mount) {
  set_sensor(index, Sensor { ..@sensors[index], mount })
}

pub fn set_source(index: Int, source: Source) {
  set_sensor(index, Sensor { ..@sensors[index], source })
}

pub fn restore_sensors() {
  for index, sensor in copy @recorded.sensors { set_sensor(index, sensor) }
}

fn set_sensor(index: Int, sensor: Sensor) {
  if @is_simulated {
    @simulated_sensors[@shown][index] = sensor
  } else {
    @own_sensors[index] = sensor
  }
}
