// The settings that the vote depends on: where each sensor is, its source and origin, and the
// tolerance.
import ../rules/geometry { Mount, metres, millimetres }
import ../rules/log { Sensor, has_degrees, has_own_origin, source_letter }
import ../rules/reading { farthest_mount }
import ../rules/vote { Source }
import ../rules/wording
import ../session
import ./marks { SensorName }

type Offset = F64 where -farthest_mount <= it <= farthest_mount, "Enter from -500 to 500 metres."
type Allowed = F64 where 0.1 <= it <= 100.0, "Enter from 0.1 to 100 metres."

pub view Sensors() {
  <div class="sensors">
    for index, sensor in session.sensors key index { <SensorCard index={index} sensor={sensor}/> }
  </div>
  <footer>
    <p class="hint">
      "Mounting places are in metres from the reference point, so aft and port are negative. "
      "Sensors with the same source get one vote between them. "
      "One with its own origin is lined up with the anchors in the trusted minute."
      if has_degrees(session.sensors) {
        " Beside a sensor in degrees, every sensor in metres has its own."
      }
    </p>
    <button
      class="small"
      disabled={not session.are_settings_changed}
      on.click={session.restore_settings()}
    >
      "Restore the log's settings"
    </button>
  </footer>
}

view SensorCard(index: Int, sensor: Sensor) {
  <fieldset>
    <legend><SensorName index={index}/><small>{sensor.kind.label}</small></legend>
    <OffsetField
      label="Forward"
      owner={sensor.name}
      length={sensor.mount.forward}
      on.set={session.set_mount(index, Mount { ..session.sensors[index].mount, forward: value })}
    />
    <OffsetField
      label="Starboard"
      owner={sensor.name}
      length={sensor.mount.starboard}
      on.set={session.set_mount(index, Mount { ..session.sensors[index].mount, starboard: value })}
    />
    <label class="source">
      "Source"
      <select
        aria-label="{sensor.name}: Source"
        value={sensor.source}
        on.change={session.set_source(index, value)}
      >
        for source in 0..session.sensors.size {
          <option value="{source}">{source_choice(index, source)}</option>
        }
      </select>
    </label>
    <label class="origin">
      <input
        type="checkbox"
        role="switch"
        aria-label="{sensor.name}: Own origin"
        checked={has_own_origin(session.sensors, index)}
        disabled={has_degrees(session.sensors)}
        on.change={session.set_own_origin(index, checked)}
      />
      "Own origin"
    </label>
  </fieldset>
}

fn source_choice(sensor: Int, source: Source) -> Text {
  partners = List
    .filled_by(session.sensors.size, other => other)
    .filter(other => other != sensor and session.sensors[other].source == source)
  sharing = if partners.is_empty() {
    "by itself"
  } else {
    "shared with {wording.names(session.sensors, partners)}"
  }

  "{source_letter(source)}, {sharing}"
}

view OffsetField(label: Str, owner: Str, length: Int, on.set: Int) {
  shown: Offset = metres(length)

  <label>
    {label}
    <input
      type="number"
      step="any"
      aria-label="{owner}: {label}"
      value={shown}
      on.change={on.set(millimetres(value))}
    />
  </label>
}

pub view Tolerance() {
  shown: Allowed = metres(session.tolerance)

  <label class="tolerance" data-tip="How far apart two sensors may be and still agree">
    "Tolerance"
    <input
      type="number"
      step="any"
      aria-label="Tolerance"
      value={shown}
      on.change={session.set_tolerance(millimetres(value))}
    />
    "m"
  </label>
}
