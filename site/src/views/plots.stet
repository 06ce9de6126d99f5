// The timeline's line charts.
import ../chart/axis { Axis }
import ../chart/direction { Direction }
import ../chart/shapes
import ../rules/geometry { Point, metres }
import ../rules/replay { Instant }
import ../rules/units
import ../session
import ../viewport

pub view DisagreementCaption() {
  <div class="caption"><h3>"Disagreement"</h3>"metres from the majority, with slack taken off"</div>
}

pub view Disagreement() {
  live distances = for_each_sensor((instant, sensor) => instant.distance(sensor).map(metres))

  // These are drawn over in amber, or whichever line came out on top would seem to be at fault.
  live disputed = for_each_sensor((instant, sensor) => {
    sighting = try instant.sightings[sensor]
    if sighting.standing == :disputed { sighting.distance.map(metres) } else { none }
  })

  live limit = metres(session.tolerance)
  live axis = Axis.around(0.0, max(extremes(@distances).1, 1.3 * @limit), 0.0, 7.0)

  <Plot
    name="disagreement"
    label="Each sensor's distance from a majority"
    lines={@distances}
    disputed={@disputed}
    axis={@axis}
  >
    <div class="tolerance" style.top="{100.0 * @axis.depth(@limit)}%">
      <span>"Tolerance {units.distance(session.tolerance)}"</span>
    </div>
  </Plot>
}

pub view Position() {
  var is_moved = true
  live origin = session.instants.first_where(it => it.source_count() > 0)?.center() else Point {}
  live places = for_each_sensor((instant, sensor) => {
    placed = try instant.placed(sensor)
    place = (if @is_moved { placed.fix.position } else { placed.reading }).minus(@origin)
    some(metres(if viewport.plotted == :north { place.north } else { place.east }))
  })

  live range = extremes(@places)

  <div class="caption">
    <h3>"Position"</h3>"metres {viewport.plotted.name} of the start"
    <div class="choices">
      <div class="segmented" role="group" aria-label="Direction">
        for choice in Direction.all {
          <button
            class="small"
            aria-pressed={viewport.plotted == choice}
            on.click={viewport.plot(choice)}
          >
            {choice.label}
          </button>
        }
      </div>
      <div class="segmented" role="group" aria-label="Point on the hull">
        <button class="small" aria-pressed={@is_moved} on.click={@is_moved = true}>
          "At one point"
        </button>
        <button class="small" aria-pressed={not @is_moved} on.click={@is_moved = false}>
          "As logged"
        </button>
      </div>
    </div>
  </div>
  <Plot
    name="position"
    label="Each sensor's position"
    lines={@places}
    axis={Axis.around(@range.0, @range.1, 4.0, 4.0)}
  ></Plot>
}

pub view Heading() {
  live headings = [unwrapped(viewport.instants)]
  live range = extremes(@headings)

  <div class="caption"><h3>"Heading"</h3></div>
  <Plot
    name="heading"
    label="The ship's heading"
    lines={@headings}
    axis={Axis.around_compass(@range.0, @range.1)}
    is_compass={true}
  ></Plot>
}

view Plot(
  name: Literal,
  label: Str,
  lines: [List<F64?>],
  axis: Axis,
  children: view(),
  disputed: [List<F64?>] = [],
  is_compass: Bool = false,
) {
  <div class="plot {name}">
    for i, tick in axis.ticks() key i {
      <div class="tick" style.top="{100.0 * axis.depth(tick)}%">
        <span>
          {if is_compass { units.degrees(tick) } else { "{tick.round_to(2) + 0.0}" }}
        </span>
      </div>
    }
    <svg
      viewBox="0 0 {shapes.width} {shapes.height}"
      preserveAspectRatio="none"
      role="img"
      aria-label={label}
    >
      for i, values in lines key i {
        <path
          class="sensor-{i}"
          d={shapes.line(viewport.times, session.gaps, values, viewport.span, axis)}
        />
      }
      for i, values in disputed key i {
        <path
          class="disputed"
          d={shapes.line(viewport.times, session.gaps, values, viewport.span, axis)}
        />
      }
    </svg>
    children()
  </div>
}

fn for_each_sensor(value: fn(Instant, Int) -> F64?) -> List<List<F64?>> {
  List.filled_by(
    session.sensors.size,
    sensor => viewport.instants.map(instant => value(instant, sensor)),
  )
}

fn extremes(lines: [List<F64?>]) -> (F64, F64) {
  values = lines.flat_map(line => line.filter_map(value => value))
  (values.min() else 0.0, values.max() else 0.0)
}

// Counting on past 360 keeps the line whole as the bow passes north.
fn unwrapped(instants: [Instant]) -> List<F64?> {
  var headings = List<F64?>(), latest = instants.first()?.heading else 0.0
  for instant in instants {
    latest += geometry.turn_between(latest, instant.heading)
    headings.push(latest)
  }

  headings
}
