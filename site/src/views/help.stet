// How the page reaches its verdicts, and its keys.
import widgets/dialog
import widgets/shortcuts
import ../commands

pub view Help() {
  <dialog.Dialog class="help" aria-label="Help" on.close={commands.close_help()}>
    <div class="columns">
      <div class="wide stack">
        // The focus would otherwise start on Close, and scroll to the end.
        <h2 tabindex="-1" autofocus>"How the vote works"</h2>
        <p>
          <strong>"One point. "</strong>
          "Each sensor measures its own place on the hull. The heading and the mounting places move every reading "
          "to the same reference point, so a turn changes nothing."
        </p>
        <p>
          <strong>"Two limits in a turn. "</strong>
          "A healthy sensor that repeats its reading for over 20 seconds, or through two missed readings, can be listed as “Froze”. "
          "One whose readings come a few seconds late can be listed as “Drifted”. The log can't tell either from a fault."
        </p>
        <p>
          <strong>"One vote a source. "</strong>
          "Sensors that can fail together, such as receivers with the same corrections, share a vote. "
          "If they give different answers, their source takes neither side."
        </p>
        <p>
          <strong>"Blame takes a majority. "</strong>
          "A sensor is outvoted when more than half of the sources agree on a position that's beyond the tolerance from it. "
          "Two sources can disagree, but neither can outvote the other."
        </p>
        <p>
          <strong>"Old readings get slack. "</strong>
          "A reading that may be out of date is allowed as much as the ship may have turned or travelled since. "
          "That can hide a fault, so a note under the headline says when sensors agree only by their slack."
        </p>
        <p>
          <strong>"A majority can be wrong. "</strong>
          "If two sources fail in the same way, they outvote the healthy one. Mark whatever they have in common under Sensors."
        </p>
        <p>
          <strong>"Stuck sensors still vote. "</strong>
          "A sensor is stuck if its reading has been exactly the same for 30 seconds or more, and was different earlier in the log. "
          "If every sensor that outvotes another is stuck, the finding says so, and each is listed as “May have frozen”. "
          "This can warn needlessly in a log without noise, and it misses sensors that were frozen from the first row."
        </p>
      </div>
      <div class="stack">
        <h2>"Keys"</h2>
        <shortcuts.Sheet commands={commands.all}/>
      </div>
    </div>
    <footer><button class="primary" on.click={commands.close_help()}>"Close"</button></footer>
  </dialog.Dialog>
}
