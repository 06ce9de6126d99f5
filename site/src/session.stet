// The log that's open, and all that's worked out from it.
import ./chart/span { Span }
import ./playback
import ./rules/calendar { calendar_of }
import ./rules/findings
import ./rules/geometry { Mount }
import ./rules/incidents { Incident }
import ./rules/lineup { line_up }
import ./rules/listing { Shortest }
import ./rules/log { Log, Sensor }
import ./rules/replay { replay }
import ./rules/simulator { Plan, Planted, simulate }
import ./rules/slack_note { slack_note }
import ./rules/vote { Margin, Source }
import ./viewport

// The person's own log. It's kept while they look at a simulation.
pub data OwnLog { name: Text, log: Log }

pub var own: OwnLog? = none

// This is none while their own log is open.
pub var incident: Incident? = Incident.bad_night

// Each incident keeps its own plan.
const given_plans = Incident.all.map(incidents.plan)
var plans = given_plans

live shown = Int(@incident else Incident.bad_night)
pub live plan = @plans[@shown]

// What can be changed in any log. That changes the vote, and never the readings.
data Settings { sensors: List<Sensor>, minute: Int? }

// The settings that differ from their log's own, by what `incident` is while that log is open.
var changed_settings = Map<Incident?, Settings>()

// Whether a reload would lose anything.
pub live has_work = @own is not none or @plans != given_plans or @changed_settings.size > 0

pub var tolerance: Margin = 3000
pub var shortest: Shortest = 0

live recorded = if @is_simulated {
  simulate(@plan)
} else {
  @own?.log else panic("only a log that has been read can be chosen")
}

live given_settings = Settings { sensors: @recorded.sensors, minute: @recorded.minute }
live settings = @changed_settings.get(@incident) else @given_settings
pub live sensors = @settings.sensors

pub live is_simulated = @incident is not none
pub live title = @incident.map(it => Text(it.title)) else @own?.name else ""
pub live is_plan_changed = @is_simulated and @plan != given_plans[@shown]
pub live are_settings_changed = @changed_settings.has(@incident)
pub live log = Log { ..@recorded, sensors: @sensors, minute: @settings.minute }
pub live calendar = calendar_of(@recorded)
pub live times = @recorded.rows.map(row => row.time)
pub live lined = line_up(@log, @tolerance)
pub live instants = replay(@lined.log, @tolerance)
pub live found = findings.findings(@instants, @lined, @tolerance)
pub live listed = listing.listed(@found, @instants, @shortest)
pub live note = slack_note(@instants, @tolerance)

pub live gaps = @found
  .filter(it => it.event is :no_rows(_))
  .map(it => Span { from: it.onset(@instants), to: @times[it.rows.last] })

pub fn choose(chosen: Incident?) {
  @incident = chosen
  playback.pause()
  viewport.reset()
}

pub fn open(opened: OwnLog) {
  @own = opened
  choose(none)
  restore_settings()
}

pub fn set_plan(changed: Plan) { @plans[@shown] = changed }

pub fn plant(fault: Planted) { @plans[@shown].planted.push(fault) }

pub fn replant(index: Int, fault: Planted) { @plans[@shown].planted[index] = fault }

pub fn remove_planted(index: Int) { _ = @plans[@shown].planted.remove(index) }

pub fn restore_plan() { set_plan(given_plans[@shown]) }

pub fn set_tolerance(chosen: Margin) { @tolerance = chosen }

pub fn set_shortest(chosen: Shortest) { @shortest = chosen }

pub fn set_mount(index: Int, mount: Mount) {
  set_sensor(index, Sensor { ..@sensors[index], mount })
}

pub fn set_source(index: Int, source: Source) {
  set_sensor(index, Sensor { ..@sensors[index], source })
}

pub fn set_own_origin(index: Int, has_one: Bool) {
  set_sensor(index, Sensor {
    ..@sensors[index],
    frame: if has_one { :own_origin } else { :shared_grid },
  })
}

pub fn set_minute(start: Int?) { set_settings(Settings { ..@settings, minute: start }) }

pub fn restore_settings() { _ = @changed_settings.swap_remove(@incident) }

fn set_sensor(index: Int, sensor: Sensor) {
  var changed = @sensors
  changed[index] = sensor
  set_settings(Settings { ..@settings, sensors: changed })
}

fn set_settings(changed: Settings) {
  if changed == @given_settings {
    restore_settings()
  } else {
    @changed_settings[@incident] = changed
  }
}
