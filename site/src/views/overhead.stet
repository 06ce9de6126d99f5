// The ship from above at the picked instant, with a close-up of its reference point.
import ../chart/axis { round_up }
import ../chart/labels { Patch, Spot, place_names }
import ../chart/plan_view { Hull, Projection, close_up_radius, hull_for }
import ../rules/geometry { Point, metres, millimetres }
import ../rules/replay { Sighting }
import ../rules/simulator
import ../rules/vote { every_source }
import ../session
import ../viewport
import ./marks

const width = 440.0
const height = 350.0
const ship_x = 134.0
const ship_y = 172.0
const ship_radius = 120.0
const lens_x = 340.0
const lens_y = 250.0
const lens_radius = 92.0
const trail_rows = 30

// Names keep off the reference point, the close-up, the compass and the scale.
const keep_clear = [
  Patch { x: ship_x, y: ship_y, half_width: 4.0, half_height: 4.0 },
  Patch { x: lens_x, y: lens_y, half_width: lens_radius, half_height: lens_radius },
  Patch { x: 18.0, y: 24.0, half_width: 8.0, half_height: 16.0 },
  Patch { x: 65.0, y: height - 15.0, half_width: 55.0, half_height: 7.0 },
]

live hull = hull_for(session.sensors)
live center = viewport.instant.center()

live wide = Projection {
  center: @center else Point {},
  x: ship_x,
  y: ship_y,
  scale: ship_radius / @hull.half_length,
}

pub view Overhead() {
  <svg class="overhead" viewBox="0 0 {width} {height}" role="img" aria-label="The ship from above">
    if @center is some(middle) {
      <Sea/>
      <Ships/>
      for sensor, each in viewport.instant.sightings key sensor {
        if each is some(sighting) { <Arm sensor={sensor} sighting={sighting}/> }
      }
      <CloseUp center={middle}/>
      <Names/>
    } else {
      <text class="note" x={width / 2.0} y={height / 2.0} text-anchor="middle">
        "No sensor says where the ship is."
      </text>
    }
    <g class="compass" transform="translate(18 20)">
      <path d="M0-10L5 5L0 2L-5 5Z"/>
      <text y="17" text-anchor="middle">"N"</text>
    </g>
  </svg>
}

// The grid is fixed to the sea bed, so it slides past when the ship moves.
view Sea() {
  live spacing = round_up(@hull.half_length / 4.0)
  live size = @spacing * @wide.scale
  live corner = @wide.place(@wide.center.minus(Point {
    north: @wide.center.north.floor_mod(millimetres(@spacing)),
    east: @wide.center.east.floor_mod(millimetres(@spacing)),
  }))

  <pattern
    id="sea-grid"
    x={@corner.0}
    y={@corner.1}
    width={@size}
    height={@size}
    patternUnits="userSpaceOnUse"
  >
    <path class="grid" d="M0 {@size}V0H{@size}"/>
  </pattern>
  <rect width={width} height={height} fill="url(#sea-grid)"/>
  if session.is_simulated { <Platform/> }
  <path class="scale" d="M12 {height - 16.0}v4h{@size}v-4"/>
  <text class="note" x={18.0 + @size} y={height - 11.0}>"{@spacing} m"</text>
}

view Platform() {
  <g
    class="platform"
    transform="translate({@wide.corner(simulator.platform())}) rotate({simulator.first_heading}) scale({@wide.scale})"
  >
    <path d="M-20-20h40v40h-40Z"/>
    <path d="M-15-15h10v10h-10ZM-15-15l10 10M-5-15l-10 10M0-15h15v6h-15ZM0-6h15v5h-15ZM-15 1h9v14h-9Z"/>
    <circle cx="8" cy="10" r="7"/>
    <path d="M6 7v6M10 7v6M6 10h4"/>
  </g>
}

// When the vote can't say where the ship is, it's outlined wherever a source puts it.
view Ships() {
  if viewport.instant.verdict() == :undecided {
    for source in every_source {
      position = viewport.instant.position_by(source) else continue
      <Ship position={position} is_undecided={true}/>
    }
  } else {
    <Ship position={@wide.center} is_undecided={false}/>
  }
}

view Ship(position: Point, is_undecided: Bool) {
  <g
    class="ship"
    class.undecided={is_undecided}
    transform="translate({@wide.corner(position)}) rotate({viewport.instant.heading})"
  >
    // The hull is drawn 200 long and 48 wide, with its bow at the top.
    <g transform="scale({@hull.half_beam * @wide.scale / 24.0} {ship_radius / 100.0})">
      <path
        class="hull"
        d="M0-100C15-90 24-70 24-48V94Q24 100 18 100H-18Q-24 100-24 94V-48C-24-70-15-90 0-100Z"
      />
      <path class="deck" d="M-12-72H12L18-58V-32H-18V-58ZM-18-24H18V92H-18Z"/>
    </g>
  </g>
}

// A sensor's reading, and the step that moves it to the reference point.
view Arm(sensor: Int, sighting: Sighting) {
  (x, y) = @wide.place(sighting.placed.reading)

  <g class="arm sensor-{sensor}">
    <path class="step" d="M{x} {y}L{@wide.corner(sighting.placed.fix.position)}"/>
    if sighting.standing is :outvoted | :disputed {
      <circle class="halo tone-{sighting.standing.name}" cx={x} cy={y} r="8.5"/>
    }
    <Mark sensor={sensor} x={x} y={y}/>
  </g>
}

view Mark(sensor: Int, x: F64, y: F64) {
  <path
    class="mark"
    transform="translate({x} {y})"
    d={marks.outline(session.sensors[sensor].kind)}
  />
}

view Names() {
  live shown = List.filled_by(session.sensors.size, sensor => sensor).filter_map(sensor => {
    (x, y) = @wide.place(try viewport.instant.placed(sensor)?.reading)
    some((sensor, Spot { x, y, name: session.sensors[sensor].name }))
  })

  live places = place_names(@shown.map(it => it.1), keep_clear, width, height)

  // A name that had to move away has a line back to its mark.
  for i, (sensor, spot) in @shown key sensor {
    if @places[i].detour(spot) == 0.0 { continue }
    (x, y) = @places[i].nearest_to(spot)
    <path class="pointer sensor-{sensor}" d="M{spot.x} {spot.y}L{x} {y}"/>
  }
  for i, (sensor, spot) in @shown key sensor {
    <text
      class="sensor-name sensor-{sensor}"
      x={@places[i].x}
      y={@places[i].y + 4.0}
      text-anchor="middle"
      textLength={@places[i].text_length()}
      lengthAdjust="spacingAndGlyphs"
    >
      {spot.name}
    </text>
  }
}

// Each ring's radius is half the tolerance, so two sensors agree just when their rings touch.
view CloseUp(center: Point) {
  live radius =
    close_up_radius(center, viewport.instant.fixes().map(fix => fix.position), session.tolerance)
  live lens = Projection { center, x: lens_x, y: lens_y, scale: lens_radius / @radius }

  <path class="leader" d="M{ship_x} {ship_y}L{lens_x} {lens_y}"/>
  <circle class="reference" cx={ship_x} cy={ship_y} r="3"/>
  <clipPath id="lens"><circle cx={lens_x} cy={lens_y} r={lens_radius}/></clipPath>
  <circle class="lens" cx={lens_x} cy={lens_y} r={lens_radius}/>
  <g class="close-up" clip-path="url(#lens)">
    <path class="grid" d="M{lens_x} 0V{height}M0 {lens_y}H{width}"/>
    for sensor, each in viewport.instant.sightings key sensor {
      sighting = each else continue
      (x, y) = @lens.place(sighting.placed.fix.position)
      <g class="sensor-{sensor}">
        <path class="trail" d={trail(sensor, @lens)}/>
        <circle
          class="ring tone-{sighting.standing.name}"
          cx={x}
          cy={y}
          r={metres(session.tolerance / 2 + sighting.placed.fix.slack) * @lens.scale}
        />
        <Mark sensor={sensor} x={x} y={y}/>
      </g>
    }
  </g>
  <text class="note across" x={lens_x} y={lens_y + lens_radius - 12.0} text-anchor="middle">
    "{2.0 * @radius} m across"
  </text>
}

// Where a sensor has put the reference point lately, since any gap.
fn trail(sensor: Int, lens: Projection) -> Text {
  recent = session.instants[max(0, viewport.row - trail_rows)..=viewport.row].filter(
    it => it.unseen == viewport.instant.unseen
  )
  corners = recent.filter_map(it => it.placed(sensor)?.fix).map(fix => lens.corner(fix.position))
  "M{corners.join("L")}"
}
