import icons { Icon }
import widgets/tooltips
import ./rules/incidents { Incident }
import ./rules/report
import ./rules/units
import ./session
import ./viewport
import ./views/ballot { Ballot }
import ./views/overhead { Overhead }
import ./views/report_table { Report }
import ./views/timeline { Timeline }

view Page() {
  <div class="page dark">
    <header class="masthead">
      <h1><Icon name={icons.locate_fixed}/>"Position Reference Disagreement Viewer"</h1>
      <select
        aria-label="Log"
        value={session.incident}
        on.change={session.simulate_incident(value)}
      >
        for incident in Incident.all {
          <option value={incident.name}>{incident.title}</option>
        }
      </select>
    </header>
    <main>
      <Summary/>
      <Timeline/>
      <PickedInstant/>
      <section class="panel details"><Report/></section>
    </main>
    <tooltips.Tooltips/>
  </div>
}

view Summary() {
  <div class="summary">
    <h2>{report.headline(session.found, session.instants)}</h2>
    <p>{incidents.story(session.incident)}</p>
  </div>
}

view PickedInstant() {
  <aside class="panel instant" aria-label="The picked instant">
    <header>
      <h2>{units.clock(viewport.instant.time)}</h2>
      <span class="hint">"Heading {units.degrees(viewport.instant.heading)}"</span>
    </header>
    <figure>
      <Overhead/>
      <figcaption class="hint">"In the close-up, sensors agree when their rings touch."</figcaption>
    </figure>
    <Ballot/>
  </aside>
}
