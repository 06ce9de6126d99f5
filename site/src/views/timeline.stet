// The charts and lanes, stacked on one axis of time, and the ways to move along it.
import icons
import extra/gestures
import ../chart/axis { time_ticks }
import ../chart/shapes
import ../commands
import ../rules/log { trusted_time }
import ../rules/replay { Verdict }
import ../rules/units
import ../session
import ../viewport
import ./icon_button { IconButton }
import ./lanes
import ./plots
import ./sensor_form { Tolerance }

// About this many letters of a name fit the usual gutter.
const gutter_letters = 9

pub view Timeline() {
  live has_long_names = session.sensors.any(sensor => sensor.name.char_count() > gutter_letters)

  <section
    id="timeline"
    class="panel timeline"
    class.long-names={@has_long_names}
    aria-label="Timeline"
  >
    <Toolbar/>
    <div class="charts">
      <plots.DisagreementCaption/>
      <div class="layers">
        <plots.Disagreement/>
        <lanes.Lanes/>
        <plots.Position/>
        <plots.Heading/>
        <TimeAxis/>
        if session.lined.needs_minute() { <TrustedMinute/> }
        <Scrubber/>
      </div>
    </div>
    <Overview/>
    <footer>
      <p class="hint">"Drag to pick an instant. Double-click, pinch or Ctrl + scroll to zoom."</p>
      <lanes.Legend/>
    </footer>
  </section>
}

view Toolbar() {
  live is_whole = viewport.span == viewport.bounds.whole
  live is_closest = viewport.span.length() == viewport.bounds.shortest

  <div class="toolbar">
    <IconButton
      label="Previous finding"
      icon={icons.skip_back}
      disabled={viewport.previous_finding is none}
      on.click={commands.run(:previous)}
    />
    <IconButton
      label="Next finding"
      icon={icons.skip_forward}
      disabled={viewport.next_finding is none}
      on.click={commands.run(:next)}
    />
    <IconButton
      label="Zoom in"
      icon={icons.zoom_in}
      disabled={@is_closest}
      on.click={commands.run(:zoom_in)}
    />
    <IconButton
      label="Zoom out"
      icon={icons.zoom_out}
      disabled={@is_whole}
      on.click={commands.run(:zoom_out)}
    />
    <button class="small" on.click={viewport.show_each_vote()}>"Each vote"</button>
    <button class="small" disabled={@is_whole} on.click={viewport.show_all()}>"Whole log"</button>
    if session.lined.needs_minute() {
      <button
        class="small"
        data-tip="Start the trusted minute at the picked instant"
        on.click={viewport.line_up_here()}
      >
        "Line up here"
      </button>
    }
    <p class="hint in-view">"{units.period(viewport.span.length())} in view"</p>
    <Tolerance/>
  </div>
}

view TimeAxis() {
  <div class="time-axis">
    for time in time_ticks(viewport.span) {
      <span style.left="{100.0 * viewport.span.share(time)}%">{units.clock(time)}</span>
    }
  </div>
}

// Its name runs toward whichever side has more room, since a minute can be very narrow.
view TrustedMinute() {
  start = session.log.minute_start()
  (left, right) =
    (max(0.0, viewport.span.share(start)), min(1.0, viewport.span.share(start + trusted_time)))

  if left <= right {
    <div
      class="minute"
      class.late={left > 0.5}
      style.left="{100.0 * left}%"
      style.right="{100.0 - 100.0 * right}%"
    >
      <span>"Trusted minute"</span>
    </div>
  }
}

// A clear layer over the charts, which takes the pointer and the arrow keys.
view Scrubber() {
  var pointers = gestures.Pointers.new()
  var taps = gestures.Taps.new()

  fn move(event: PointerEvent) {
    motion = @pointers.move(event) else return
    if motion.pointer_count == 1 { pick_under(event) } else { follow(motion, event.width) }
  }

  fn lift(event: PointerEvent) {
    if not @pointers.lift(event) { return }
    pick_under(event)
    if @taps.is_double(event) { viewport.zoom(4.0) }
  }

  <div
    class="scrubber"
    role="slider"
    tabindex="0"
    aria-label="Instant"
    aria-valuemin="0"
    aria-valuemax={session.times.size - 1}
    aria-valuenow={viewport.row}
    aria-valuetext={units.clock(viewport.instant.time)}
    on.pointerdown={@pointers.press(event)}
    on.pointermove={move(event)}
    on.pointerup={lift(event)}
    on.pointercancel={@pointers.cancel(event)}
    on.wheel={turn_wheel(event)}
    on.keydown={press_key(event)}
  >
    if viewport.span.has(viewport.instant.time) { <Cursor/> }
  </div>
}

// Among cells it's a cell wide, since a line would strike through the tally.
view Cursor() {
  middle = viewport.span.share(viewport.instant.time)
  (left, right) = if viewport.shows_cells {
    shapes.cell(session.times, session.gaps, viewport.row, viewport.span)
  } else {
    (middle, middle)
  }

  <div class="cursor" style.left="{100.0 * left}%" style.width="{100.0 * (right - left)}%"></div>
}

fn pick_under(event: PointerEvent) {
  viewport.pick(viewport.span.time_at((event.x / max(event.width, 1.0)).clamp(0.0, 1.0)))
}

fn follow(motion: gestures.Motion, width: F64) {
  viewport.zoom_and_slide((motion.x - motion.dx) / width, motion.scale, motion.dx / width)
}

// A wheel that's only turned up or down is left to scroll the page.
fn turn_wheel(event: PointerEvent) {
  motion = gestures.wheel(event)
  if motion.scale == 1.0 and motion.dx.abs() <= motion.dy.abs() { return }
  event.prevent_default()
  follow(motion, event.width)
}

fn press_key(event: KeyEvent) {
  if event.ctrl or event.alt or event.meta { return }
  stride = if event.shift { 10 } else { 1 }
  match event.key {
    "ArrowLeft" | "ArrowDown" => viewport.step(-stride)
    "ArrowRight" | "ArrowUp" => viewport.step(stride)
    " " => commands.run(:play)
    "Home" => viewport.pick(viewport.bounds.whole.from)
    "End" => viewport.pick(viewport.bounds.whole.to)
    else => return
  }

  event.prevent_default()
}

// The whole log in one strip, with a frame round the part that's in view.
view Overview() {
  var is_held = false
  live whole = viewport.bounds.whole
  live verdicts = session.instants.map(instant => instant.verdict())
  live strips = Verdict.all.map(
    verdict => shapes.bands(session.times, session.gaps, @whole, row => @verdicts[row] == verdict)
  )

  fn center_on(event: PointerEvent) {
    length = viewport.span.length()
    viewport.show(@whole.time_at(event.x / max(event.width, 1.0)) - length / 2, length)
  }

  <div class="overview">
    <span class="overview-name">"Overview"</span>
    <div
      class="strip"
      on.pointerdown={
        @is_held = event.button == 0
        if @is_held { center_on(event) }
      }
      on.pointermove={if @is_held { center_on(event) }}
      on.pointerup={@is_held = false}
      on.pointercancel={@is_held = false}
    >
      <svg
        viewBox="0 0 {shapes.width} {shapes.height}"
        preserveAspectRatio="none"
        aria-hidden="true"
      >
        for verdict in Verdict.all {
          <path class="tone-{verdict.name}" d={@strips[Int(verdict)]}/>
        }
      </svg>
      <div
        class="frame"
        style.left="{100.0 * @whole.share(viewport.span.from)}%"
        style.right="{100.0 - 100.0 * @whole.share(viewport.span.to)}%"
      ></div>
    </div>
  </div>
}
