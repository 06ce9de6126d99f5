import icons { Icon }
import widgets/tabs
import widgets/tooltips
import ./rules/incidents { Incident }
import ./rules/report
import ./rules/units
import ./session
import ./viewport
import ./views/ballot { Ballot }
import ./views/overhead { Overhead }
import ./views/report_table { Report }
import ./views/sensor_form { Sensors }
import ./views/timeline { Timeline }

table Detail | label: Str {
  report     | "Report"
  sensors    | "Sensors"
}

view Page() {
  <div class="page dark">
    <header class="masthead">
      <h1><Icon name={icons.locate_fixed}/>"Position Reference Disagreement Viewer"</h1>
      <select
        aria-label="Log"
        value={session.incident}
        on.change={session.simulate_incident(value)}
      >
        for incident in Incident.all {
          <option value={incident.name}>{incident.title}</option>
        }
      </select>
    </header>
    <main>
      <Summary/>
      <Timeline/>
      <PickedInstant/>
      <Details/>
    </main>
    <tooltips.Tooltips/>
  </div>
}

view Summary() {
  <div class="summary">
    <h2>{report.headline(session.found, session.instants)}</h2>
    <p>{incidents.story(session.incident)}</p>
  </div>
}

view PickedInstant() {
  <aside class="panel instant" aria-label="The picked instant">
    <header>
      <h2>{units.clock(viewport.instant.time)}</h2>
      <span class="hint">"Heading {units.degrees(viewport.instant.heading)}"</span>
    </header>
    <figure>
      <Overhead/>
      <figcaption class="hint">"In the close-up, sensors agree when their rings touch."</figcaption>
    </figure>
    <Ballot/>
  </aside>
}

view Details() {
  var shown = Detail.report

  <section class="panel details">
    <tabs.Tabs
      id="details"
      aria-label="Details"
      items={Detail.all}
      selected={@shown}
      on.select={@shown = value}
    >
      view label(detail) { {detail.label} }
    </tabs.Tabs>
    <tabs.Panel id="details">
      match @shown {
        :report => <Report/>
        :sensors => <Sensors/>
      }
    </tabs.Panel>
  </section>
}
