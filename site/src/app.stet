import browser
import icons { Icon }
import router
import widgets/shortcuts
import widgets/tabs
import widgets/tooltips
import ./commands
import ./playback
import ./rules/incidents { Incident }
import ./rules/report
import ./rules/units
import ./rules/writing { write_log }
import ./session
import ./viewport
import ./views/ballot { Ballot }
import ./views/help { Help }
import ./views/icon_button { IconButton }
import ./views/open_dialog { OpenDialog }
import ./views/overhead { Overhead }
import ./views/report_table { Report }
import ./views/sensor_form { Sensors }
import ./views/simulation_form { Simulation }
import ./views/timeline { Timeline }

table Detail | label: Str {
  report     | "Report"
  sensors    | "Sensors"
  simulation | "Simulation"
}

// Nothing is saved, since a log can be too large for the browser's storage.
task guard_work {
  run while session.has_work or open_dialog.has_draft

  await router.ask_before_leaving("Leave, and lose your log and changes?")
}

view Page() {
  var keys = shortcuts.Listener()

  <div
    class="page dark"
    on.keydown={if @keys.press(event, commands.all) is some(action) { commands.run(action) }}
  >
    <Masthead/>
    <main>
      <Summary/>
      <Timeline/>
      <PickedInstant/>
      <Details/>
    </main>
    if open_dialog.is_open { <OpenDialog/> }
    if commands.shows_help { <Help/> }
    <tooltips.Tooltips/>
  </div>
}

view Masthead() {
  <header class="masthead">
    <h1><Icon name={icons.locate_fixed}/>"Position Reference Disagreement Viewer"</h1>
    <select aria-label="Log" value={session.incident} on.change={session.choose(value)}>
      if session.own is some(own) { <option value="">{own.name}</option> }
      <optgroup label="Simulated">
        for incident in Incident.all { <option value={incident.name}>{incident.title}</option> }
      </optgroup>
    </select>
    <IconButton
      label="Download this log"
      icon={icons.download}
      class="ghost"
      on.click={Files.download(File([write_log(session.log)], "position-log.csv"))}
    />
    <IconButton
      label="Help"
      icon={icons.circle_question_mark}
      class="ghost"
      on.click={commands.run(:help)}
    />
    <button class="primary" on.click={open_dialog.show()}>
      <Icon name={icons.clipboard_paste}/>"Paste a log"
    </button>
  </header>
}

view Summary() {
  <div class="summary">
    <h2>{report.headline(session.found, session.instants, session.shortest)}</h2>
    if session.note is some(note) {
      <button class="plain slack-note" on.click={viewport.pick(session.times[note.row])}>
        {report.note_text(note, session.instants, session.calendar)}
      </button>
    }
    if report.brief_note(session.found, session.sensors, session.instants, session.shortest)
        is some(note) {
      <p class="brief-note">{note}</p>
    }
    <p>
      if session.is_plan_changed {
        "Simulated, with your changes."
      } else if session.incident is some(incident) {
        "Simulated. {incidents.story(incident)}"
      } else {
        "{session.title} has {session.times.size.with_commas()} rows from {session.sensors.size.with_noun("sensor", "sensors")}."
      }
    </p>
  </div>
}

view PickedInstant() {
  <aside class="panel instant" aria-label="The picked instant">
    <header>
      <h2>{units.clock(viewport.instant.time)}</h2>
      <span class="hint">"Heading {units.degrees(viewport.instant.heading)}"</span>
      <div class="transport">
        <IconButton
          label="One instant back"
          icon={icons.chevron_left}
          disabled={viewport.row == 0}
          on.click={commands.run(:back)}
        />
        <IconButton
          label={if playback.is_playing { "Pause" } else { "Play" }}
          icon={if playback.is_playing { icons.pause } else { icons.play }}
          on.click={commands.run(:play)}
        />
        <IconButton
          label="One instant forward"
          icon={icons.chevron_right}
          disabled={viewport.is_at_end}
          on.click={commands.run(:forward)}
        />
      </div>
    </header>
    <figure>
      <Overhead/>
      <figcaption class="hint">"In the close-up, sensors agree when their rings touch."</figcaption>
    </figure>
    <Ballot/>
  </aside>
}

view Details() {
  var shown = Detail.report

  <section class="panel details">
    <tabs.Tabs
      id="details"
      aria-label="Details"
      items={Detail.all}
      selected={@shown}
      on.select={@shown = value}
    >
      view label(detail) { {detail.label} }
    </tabs.Tabs>
    <tabs.Panel id="details">
      match @shown {
        :report => <Report/>
        :sensors => <Sensors/>
        :simulation => <Simulation/>
      }
    </tabs.Panel>
  </section>
}
