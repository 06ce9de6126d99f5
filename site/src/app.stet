import icons { Icon }
import widgets/tooltips
import ./rules/incidents { Incident }
import ./session
import ./views/timeline { Timeline }

view Page() {
  <div class="page dark">
    <header class="masthead">
      <h1><Icon name={icons.locate_fixed}/>"Position Reference Disagreement Viewer"</h1>
      <select
        aria-label="Log"
        value={session.incident}
        on.change={session.simulate_incident(value)}
      >
        for incident in Incident.all {
          <option value={incident.name}>{incident.title}</option>
        }
      </select>
    </header>
    <main>
      <Timeline/>
    </main>
    <tooltips.Tooltips/>
  </div>
}
