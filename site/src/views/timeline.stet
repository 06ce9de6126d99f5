// The charts, stacked on one axis of time.
import ../chart/axis { time_ticks }
import ../rules/units
import ../viewport
import ./plots

pub view Timeline() {
  <section class="panel timeline" aria-label="Timeline">
    <div class="charts">
      <plots.Disagreement/>
      <plots.Position/>
      <plots.Heading/>
      <TimeAxis/>
    </div>
  </section>
}

view TimeAxis() {
  <div class="time-axis">
    for time in time_ticks(viewport.span) {
      <span style.left="{100.0 * viewport.span.share(time)}%">{units.clock(time)}</span>
    }
  </div>
}
