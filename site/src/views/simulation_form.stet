// What really happened in a simulation, which can be changed to try the vote on something else.
import icons { Icon }
import ../rules/log { second }
import ../rules/simulator { Mishap, Plan, Planted, Target }
import ../rules/units
import ../session

const latest_start = simulator.seconds - 60
const new_fault = Planted { target: :acoustic, mishap: :jump, start: 60, length: 90 }

pub view Simulation() {
  if session.is_simulated {
    <p class="hint">
      "This is what really happens. The report never sees it, and has only the readings to go on."
    </p>
    <Motion/>
    <ul tabindex="-1" aria-label="Planted faults">
      for index, planted in session.plan.planted key index {
        <Fault index={index} planted={planted}/>
      }
    </ul>
    <footer>
      <button class="small" on.click={session.plant(new_fault)}>
        <Icon name={icons.plus}/>"Plant a fault"
      </button>
      <button
        class="small"
        disabled={not session.is_plan_changed}
        on.click={session.restore_plan()}
      >
        "Undo my changes"
      </button>
    </footer>
  } else {
    <p class="hint">
      "This log isn't simulated. To plant faults, choose a simulated one at the top of the page."
    </p>
  }
}

view Motion() {
  plan = session.plan

  <div class="fields motion">
    <Slider
      label="Turn on the spot"
      reading="{plan.turn}°"
      least={-360}
      most={360}
      amount={plan.turn}
      on.slide={session.set_plan(Plan { ..session.plan, turn: value })}
    />
    <Slider
      label="Turn begins"
      reading={clock(plan.turn_start)}
      most={latest_start}
      amount={plan.turn_start}
      on.slide={session.set_plan(Plan { ..session.plan, turn_start: value })}
    />
    <Slider
      label="Gust moves the ship"
      reading="{plan.gust} m"
      most={20}
      step={1}
      amount={plan.gust}
      on.slide={session.set_plan(Plan { ..session.plan, gust: value })}
    />
    <Slider
      label="Gust begins"
      reading={clock(plan.gust_start)}
      most={latest_start}
      amount={plan.gust_start}
      on.slide={session.set_plan(Plan { ..session.plan, gust_start: value })}
    />
  </div>
}

view Fault(index: Int, planted: Planted) {
  owner = "Fault {index + 1}: "

  <li class="fields">
    <div class="what">
      <select
        aria-label="{owner}Sensor"
        value={planted.target}
        on.change={session.replant(index, Planted { ..planted, target: value })}
      >
        for target in Target.all { <option value={target.name}>{target.label}</option> }
      </select>
      <select
        aria-label="{owner}Kind"
        value={planted.mishap}
        on.change={session.replant(index, Planted { ..planted, mishap: value })}
      >
        for mishap in Mishap.all { <option value={mishap.name}>{mishap.label}</option> }
      </select>
      <button
        class="ghost icon"
        aria-label="Remove fault {index + 1}"
        on.click={session.remove_planted(index)}
      >
        <Icon name={icons.x}/>
      </button>
    </div>
    <Slider
      owner={owner}
      label="Onset"
      reading={clock(planted.start)}
      most={latest_start}
      amount={planted.start}
      on.slide={session.replant(index, Planted { ..planted, start: value })}
    />
    <Slider
      owner={owner}
      label="Lasts"
      reading={units.period(planted.length * second)}
      least={10}
      most={simulator.seconds}
      amount={planted.length}
      on.slide={session.replant(index, Planted { ..planted, length: value })}
    />
    if planted.mishap.has_size {
      <Slider
        owner={owner}
        label="Size"
        reading="{planted.size} m"
        least={1}
        most={30}
        step={1}
        amount={planted.size}
        on.slide={session.replant(index, Planted { ..planted, size: value })}
      />
    }
  </li>
}

view Slider(
  label: Str,
  reading: Str,
  amount: Int,
  most: Int,
  on.slide: Int,
  least: Int = 0,
  step: Int = 10,
  owner: Str = "",
) {
  <label>
    <span>{label}<strong>{reading}</strong></span>
    <input
      type="range"
      aria-label="{owner}{label}"
      aria-valuetext={reading}
      min={least}
      max={most}
      step={step}
      value={amount}
      on.input={on.slide(value)}
    />
  </label>
}

fn clock(seconds: Int) -> Text { units.clock(simulator.start_time + seconds * second) }
