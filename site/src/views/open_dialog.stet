// The dialog in which a log is pasted, dropped or chosen.
import browser
import uploads
import extra/code_view
import widgets/dialog
import ../rules/reading { Offer, read_log }
import ../session { OwnLog }

// The ship swings from north to east without moving, and then the wire jumps 6 m north.
const example = """
  sensor, GPS 1, satellite, 20, 0, Corrections
  sensor, GPS 2, satellite, 10, 0, Corrections
  sensor, Sonar, acoustic, -10, 0
  sensor, Wire, wire, 0, -5
  time, heading, GPS 1 north, GPS 1 east, GPS 2 north, GPS 2 east, Sonar north, Sonar east, Wire north, Wire east
  14:00:00, 0, 20.0, 0.1, 10.1, 0.0, -10.0, 0.1, 0.0, -5.0
  14:00:30, 30, 17.3, 10.0, 8.7, 5.0, -8.7, -5.0, 2.5, -4.3
  14:01:00, 60, 10.0, 17.3, 5.0, 8.7, -5.0, -8.7, 4.3, -2.5
  14:01:30, 90, 0.0, 20.0, 0.0, 10.0, 0.0, -10.0, 5.0, 0.0
  14:02:00, 90, 0.1, 20.0, -0.1, 10.0, 0.0, -10.1, 11.0, 0.0
  14:02:30, 90, 0.0, 20.1, 0.0, 10.1, 0.0, -9.9, 11.0, 0.1
  14:03:00, 90, 0.0, 20.0, 0.0, 10.0, , , 11.1, 0.0
  14:03:30, 90, 0.1, 20.0, 0.1, 9.9, , , 11.0, 0.0
  """

const draft_name = "Pasted log"

pub var is_open = false

// What's typed outlasts the dialog, so closing it by mistake loses nothing.
var draft = ""
pub live has_draft = not @draft.is_blank()

// What's wrong with the draft or a file. `line` is the draft's line, if that's where it is.
data Problem { message: Text, line: Size? = none, name: Text = draft_name, offer: Offer? = none }

var problem: Problem? = none

pub fn show() { @is_open = true }

fn close() {
  open_file.stop()
  (@is_open, @problem) = (false, none)
}

fn open_draft() {
  log = read_log(@draft) catch mistake {
    @problem = Problem {
      message: "Line {mistake.line}: {mistake.message}",
      line: mistake.line,
      offer: mistake.offer,
    }

    return
  }

  session.open(OwnLog { name: draft_name, log })
  close()
}

fn take_offer() {
  (name, log) = (@problem?.name else return, @problem?.offer?.log else return)
  session.open(OwnLog { name, log })
  close()
}

action open_file(file: File) {
  restart if running

  name = Files.name(file)
  text = await Files.read_text(file) else {
    @problem = Problem { message: "{name} isn't UTF-8 text." }
    return
  }

  log = read_log(text) catch mistake {
    @problem = Problem {
      message: "{name}, line {mistake.line}: {mistake.message}",
      name,
      offer: mistake.offer,
    }

    return
  }

  session.open(OwnLog { name, log })
  (@is_open, @problem) = (false, none)
}

fn open_first(files: [File]) {
  if files.first() is some(file) { open_file(file) }
}

pub view OpenDialog() {
  live marks = match @problem?.line {
    some(line) =>
      [code_view.Mark { line, start: 0, end: @draft.lines().get(line - 1)?.size else 0 }].list()
    none => List<code_view.Mark>()
  }

  <dialog.Dialog class="open-log" aria-label="Open a log" on.close={close()}>
    <h2>"Open a log"</h2>
    <Format/>
    <uploads.DropZone on.files={open_first(value)}>
      <code_view.CodeField
        aria-label="Readings"
        placeholder="Paste a log here, or drop a file. It stays on this device."
        autofocus
        value={edit @draft}
        marks={@marks}
        on.input={@problem = none}
      />
    </uploads.DropZone>
    if @problem is some(found) { <p class="alert danger" role="alert">{found.message}</p> }
    if @problem?.offer is some(offer) {
      <div class="row offer">
        <button on.click={take_offer()}>
          "Leave out {offer.bad_rows.with_noun("row", "rows")}"
        </button>
        <span class="hint">"That opens the rest, and the report says what was left out."</span>
      </div>
    }
    if @problem is none { <OtherForms/> }
    <footer>
      <uploads.FileButton multiple={false} on.files={open_first(value)}>
        "Choose a file"
      </uploads.FileButton>
      if @draft.is_blank() {
        <button on.click={(@draft, @problem) = (example, none)}>"Fill in an example"</button>
      } else {
        <button on.click={(@draft, @problem) = ("", none)}>"Clear"</button>
      }
      <button class="end" on.click={close()}>"Cancel"</button>
      <button class="primary" on.click={open_draft()}>"Open"</button>
    </footer>
  </dialog.Dialog>
}

view Format() {
  <dl>
    <dt><code>"sensor, GPS 1, satellite, 20, -4, Corrections"</code></dt>
    <dd>
      "First, a line for each sensor: its name, its kind (satellite, acoustic, wire or other), "
      "its metres forward and to starboard, and a name for its source if it shares one."
    </dd>
    <dt><code>"time, heading, GPS 1 north, GPS 1 east, …"</code></dt>
    <dd>"Then this header, with two columns for each sensor."</dd>
    <dt><code>"14:00:00, 30, 6512421.8, 431185.4, …"</code></dt>
    <dd>
      "Then a row for each instant. Time is a clock time or seconds, and heading is in degrees. "
      "A position is the sensor's own, in metres on one grid, and is blank if there's none."
    </dd>
  </dl>
}

// These come below the field, which has the focus, or a phone would open with the heading out of
// view. They make way for a mistake, so that it stays beside the buttons.
view OtherForms() {
  <dl>
    <dt><code>"GPS 1 latitude, GPS 1 longitude"</code></dt>
    <dd>
      "A sensor's columns may be in degrees instead, on WGS 84: 58.5001 and -1.9, or 5830.006N and 00154.000W. "
      "Both at 0 are a blank."
    </dd>
    <dt><code>"origin, Sonar"</code></dt>
    <dd>
      "Above the header, this says that Sonar's metres are from its own origin. All metres are, beside a sensor in degrees."
    </dd>
    <dt><code>"missing, Wire, -9999"</code></dt>
    <dd>
      "And this makes a blank of that number in both of Wire's cells. You can also leave out rows that can't be read."
    </dd>
  </dl>
}
