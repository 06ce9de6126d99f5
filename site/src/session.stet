// The log that's open, and all that's worked out from it.
import ./chart/span { Span }
import ./playback
import ./rules/calendar { calendar_of }
import ./rules/findings
import ./rules/geometry { Mount }
import ./rules/incidents { Incident }
import ./rules/lineup { line_up }
import ./rules/listing { Shortest }
import ./rules/log { Log, Sensor }
import ./rules/replay { replay }
import ./rules/simulator { Plan, Planted, simulate }
import ./rules/slack_note { slack_note }
import ./rules/vote { Margin, Source }
import ./viewport

// The person's own log. It's kept, with any changes to its settings, while they look at a
// simulation.
pub data OwnLog { name: Text, log: Log }

pub var own: OwnLog? = none
var own_sensors: List<Sensor> = []
var own_minute: Int? = none

// This is none while their own log is open.
pub var incident: Incident? = Incident.bad_night

// Each incident keeps its own changes. These have an item for each.
const given_plans = Incident.all.map(incidents.plan)
var plans = given_plans
var simulated_sensors = Incident.all.map(_ => simulator.sensors)
var simulated_minutes: List<Int?> = Incident.all.map(_ => none)

live shown = Int(@incident else Incident.bad_night)
pub live plan = @plans[@shown]

// Whether a reload would lose anything.
pub live has_work = @own is not none
  or @plans != given_plans
  or @simulated_sensors.any(it => it != simulator.sensors)
  or @simulated_minutes.any(it => it is not none)

pub var tolerance: Margin = 3000
pub var shortest: Shortest = 0

live recorded = if @is_simulated {
  simulate(@plan)
} else {
  @own?.log else panic("only a log that has been read can be chosen")
}

// These start as the log's own. Changing them changes the vote, and never the readings.
pub live sensors = if @is_simulated { @simulated_sensors[@shown] } else { @own_sensors }
live minute = if @is_simulated { @simulated_minutes[@shown] } else { @own_minute }

pub live is_simulated = @incident is not none
pub live title = @incident.map(it => Text(it.title)) else @own?.name else ""
pub live is_plan_changed = @is_simulated and @plan != given_plans[@shown]
pub live are_settings_changed = @sensors != @recorded.sensors or @minute != @recorded.minute
pub live log = Log { ..@recorded, sensors: @sensors, minute: @minute }
pub live calendar = calendar_of(@recorded)
pub live times = @recorded.rows.map(row => row.time)
pub live lined = line_up(@log, @tolerance)
pub live instants = replay(@lined.log, @tolerance)
pub live found = findings.findings(@instants, @lined, @tolerance)
pub live listed = listing.listed(@found, @instants, @shortest)
pub live note = slack_note(@instants, @tolerance)

pub live gaps = @found
  .filter(it => it.event is :no_rows(_))
  .map(it => Span { from: it.onset(@instants), to: @times[it.rows.last] })

pub fn choose(chosen: Incident?) {
  @incident = chosen
  playback.pause()
  viewport.reset()
}

pub fn open(opened: OwnLog) {
  (@own, @own_sensors, @own_minute) = (opened, opened.log.sensors, opened.log.minute)
  choose(none)
}

pub fn set_plan(changed: Plan) { @plans[@shown] = changed }

pub fn plant(fault: Planted) { @plans[@shown].planted.push(fault) }

pub fn replant(index: Int, fault: Planted) { @plans[@shown].planted[index] = fault }

pub fn remove_planted(index: Int) { _ = @plans[@shown].planted.remove(index) }

pub fn restore_plan() { set_plan(given_plans[@shown]) }

pub fn set_tolerance(chosen: Margin) { @tolerance = chosen }

pub fn set_shortest(chosen: Shortest) { @shortest = chosen }

pub fn set_mount(index: Int, mount: Mount) {
  set_sensor(index, Sensor { ..@sensors[index], mount })
}

pub fn set_source(index: Int, source: Source) {
  set_sensor(index, Sensor { ..@sensors[index], source })
}

pub fn set_own_origin(index: Int, has_one: Bool) {
  set_sensor(index, Sensor {
    ..@sensors[index],
    frame: if has_one { :own_origin } else { :shared_grid },
  })
}

pub fn set_minute(start: Int?) {
  if @is_simulated { @simulated_minutes[@shown] = start } else { @own_minute = start }
}

pub fn restore_settings() {
  for index, sensor in copy @recorded.sensors { set_sensor(index, sensor) }
  set_minute(@recorded.minute)
}

fn set_sensor(index: Int, sensor: Sensor) {
  if @is_simulated {
    @simulated_sensors[@shown][index] = sensor
  } else {
    @own_sensors[index] = sensor
  }
}
