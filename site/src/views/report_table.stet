// The report, as a table in which each row leads to its place on the timeline.
import browser
import fields
import icons { Icon }
import extra/data_table { column }
import ../rules/findings { Finding }
import ../rules/report
import ../rules/units
import ../rules/wording
import ../session
import ../viewport
import ./marks { SensorName }

// The table sorts by these fields. `index` is the finding's place in `session.listed`.
data Entry {
  index: Int,
  onset: Int,
  sensors: Text,
  label: Text,
  size: Int?,
  lasted: Int,
  account: Text,
}

Entry is fields.Fields

const findings_a_page = 25

pub view Report() {
  live entries = List.filled_by(session.listed.size, index => entry(index, session.listed[index]))
  live columns = [
    column("onset", "Onset", cell_class: "card-top"),
    column("label", "Finding", cell_class: "card-top"),
    column("sensors", "Sensor", cell_class: "wrap"),
    column("size", "Size"),
    column("lasted", "Lasted"),
    column("account", "What the readings show", sortable: false, cell_class: "wrap account-cell"),
  ]
  live table = data_table.table(@entries, it => "{it.index}", @columns, default_sort: "onset")

  if session.calendar.has_dates {
    <p class="hint dates">"The log runs from {session.calendar.extent()}."</p>
  }
  for i, warning in report.warnings(session.lined) key i { <p class="warning">{warning}</p> }
  <ShortestListed/>
  <data_table.Table
    table={@table}
    label="Findings"
    empty={
      if session.found.is_empty() { "Nothing to report." } else { "Nothing lasted that long." }
    }
  >
    view cell(it, field) { <Cell entry={it} field={field}/> }
  </data_table.Table>
  if @entries.size > findings_a_page { <data_table.Footer table={@table}/> }
  <footer>
    <p class="hint">
      if not @entries.is_empty() {
        "Choose a row to see it on the timeline. A drift's onset is an estimate."
      }
    </p>
    <button class="small" on.click={download()}>
      <Icon name={icons.download}/>"Download report"
    </button>
  </footer>
}

view ShortestListed() {
  <label class="shortest" data-tip="A fault or an undecided stretch that lasted less has no row">
    "Shortest listed"
    <input
      type="number"
      inputmode="numeric"
      min="0"
      max="600"
      aria-label="Shortest listed"
      value={session.shortest}
      on.change={viewport.list_from(value)}
    />
    "s"
  </label>
}

fn entry(index: Int, finding: Finding) -> Entry {
  Entry {
    index,
    onset: finding.onset(session.instants),
    sensors: wording.names(session.sensors, finding.sensors),
    label: wording.label(finding),
    size: finding.size(),
    lasted: finding.length(session.instants),
    account: report.account(finding, session.sensors, session.instants),
  }
}

view Cell(entry: Entry, field: Str) {
  finding = session.listed.get(entry.index) else return
  subject = if finding.event is :no_rows(_) { "the gap" } else { entry.sensors }

  match field {
    "onset" => <button
      class="plain row-link onset"
      aria-label="Show {subject} at {session.calendar.when(entry.onset)}"
      aria-current={finding.rows.has(viewport.row)}
      on.click={show(finding)}
    >
      {session.calendar.when(entry.onset)}
    </button>
    "label" => <span class="label {wording.tone(finding)}">{entry.label}</span>
    "sensors" => <span class="sensors">
      for sensor in finding.sensors { <SensorName index={sensor}/> }
    </span>
    "size" => <span class="size">{entry.size.map(units.distance) else "–"}</span>
    "lasted" => <span class="lasted">{units.period(entry.lasted)}</span>
    else => <span class="account">{entry.account}</span>
  }
}

fn show(finding: Finding) {
  viewport.show_finding(finding)
  Window.scroll_into_view("timeline")
}

fn download() {
  text = report.write_report(
    session.title, session.lined, session.instants, session.found, session.tolerance,
    session.shortest,
  )
  Files.download(File([text], "position-report.txt"))
}
