// How the page reaches its verdicts, and its keys.
import widgets/dialog
import widgets/shortcuts
import ../commands

pub view Help() {
  <dialog.Dialog class="help" aria-label="Help" on.close={commands.close_help()}>
    <div class="columns">
      <div class="wide stack">
        // The focus would otherwise start on Close, and scroll to the end.
        <h2 tabindex="-1" autofocus>"How the vote works"</h2>
        <p>
          <strong>"One point. "</strong>
          "Each sensor measures its own place on the hull. The heading and the mounting places move every reading "
          "to the same reference point, so a turn changes nothing."
        </p>
        <p>
          <strong>"Two limits in a turn. "</strong>
          "A healthy sensor that repeats its reading for over 20 seconds, or through two missed readings, can be listed as “Froze”. "
          "One whose readings come a few seconds late can be listed as “Drifted”. The log can't tell either from a fault."
        </p>
        <p>
          <strong>"One vote a source. "</strong>
          "Sensors that can fail together, such as receivers with the same corrections, share a vote. "
          "If they give different answers, their source takes neither side."
        </p>
        <p>
          <strong>"Blame takes a majority. "</strong>
          "A sensor is outvoted when more than half of the sources agree on a position that's beyond the tolerance from it. "
          "Two sources can disagree, but neither can outvote the other."
        </p>
        <p>
          <strong>"Old readings get slack. "</strong>
          "A reading that may be out of date is allowed as much as the ship may have turned or travelled since. "
          "If a sensor repeats its readings, one that comes just after missing rows may be from any time in them. "
          "That can hide a fault, so a note under the headline says when sensors agree only by their slack."
        </p>
        <p>
          <strong>"A majority can be wrong. "</strong>
          "If two sources fail in the same way, they outvote the healthy one. Mark whatever they have in common under Sensors."
        </p>
        <p>
          <strong>"Stuck sensors still vote. "</strong>
          "A sensor is stuck if its reading has been exactly the same for 30 seconds or more, and was different earlier in the log. "
          "If every sensor that outvotes another is stuck, the finding says so, and each is listed as “May have frozen”. "
          "This can warn needlessly in a log without noise, and it misses sensors that were frozen from the first row."
        </p>
        <p>
          <strong>"Shortest listed. "</strong>
          "This field above the report takes whole seconds from 0 to 600. A fault or an undecided stretch that lasted less has no row, "
          "on the page or in the downloaded report. The headline and Previous and Next finding skip it, no log opens on it, "
          "and a note under the headline counts what's left out, and names each sensor that has faults among it. Other findings keep their rows, and the lanes, the plots and the vote don't change."
        </p>
        <Forms/>
      </div>
      <div class="stack">
        <h2>"Keys"</h2>
        <shortcuts.Sheet commands={commands.all}/>
      </div>
    </div>
    <footer><button class="primary" on.click={commands.close_help()}>"Close"</button></footer>
  </dialog.Dialog>
}

view Forms() {
  <h2>"A log as the ship recorded it"</h2>
  <p>
    <strong>"Latitude and longitude. "</strong>
    "A sensor without north and east columns may have “NAME latitude” and “NAME longitude”, on WGS 84. "
    "They're signed decimal degrees, or degrees and minutes with a letter, as in 5830.006N and 00154.000E."
  </p>
  <p>
    <strong>"Own origins. "</strong>
    "“origin, Sonar” above the header, or a switch under Sensors, says that Sonar's metres are from its own origin. "
    "Beside a sensor in degrees, every sensor in metres has one. The rest are anchors, or the first sensor is if there's no other."
  </p>
  <p>
    <strong>"The trusted minute. "</strong>
    "Each other sensor is shifted by its median difference from the anchors in one minute, so an error already present then can't be seen. "
    "That's the log's first minute, until Line up here starts it at the picked instant. "
    "Unless it and the anchors then agree in nine rows in ten, it's “Not lined up”, and has no vote anywhere."
  </p>
  <p>
    <strong>"Lost fixes. "</strong>
    "A latitude and longitude that are both 0 are a blank. "
    "“missing, Wire, -9999” above the header makes a blank of any Wire reading with that number in both cells."
  </p>
  <p>
    <strong>"Bad rows. "</strong>
    "A log with rows that can't be read is refused, with an offer to leave them out, which may make a gap. "
    "The report counts them. A downloaded log keeps that count in a “left out” line, and a chosen minute in a “minute” line."
  </p>
}
