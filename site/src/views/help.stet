// How to use the page.
import widgets/dialog
import widgets/shortcuts
import ../state/commands

pub view Help() {
  <dialog.Dialog class="help" aria-label="How to mend tracks" on.close={commands.set_help(false)}>
    // The focus would otherwise start at Close, and scroll the help down to it.
    <h2 tabindex="-1" autofocus>"How to mend tracks"</h2>
    <div class="halves">
      <div>
        <ol>
          <li>
            <strong>"Join. "</strong>
            "Accept the clear joins, and then watch and answer the doubtful ones. A join that you forbid is never proposed again."
          </li>
          <li>
            <strong>"Untangle. "</strong>
            "Check the crossings, where the tracker may have taken one animal for another."
          </li>
          <li>
            <strong>"Mend by hand. "</strong>
            "Pick a track, and cut it or swap its tail at the playhead, or drag a fragment from the pile onto a lane. A cut says that its two sides are different animals."
          </li>
          <li>
            <strong>"Take the results. "</strong>
            "Put a ring or an outline on each water, and download the paths, the times and the visits."
          </li>
        </ol>
        <p class="muted">
          "In a lane, a thin line is a gap that has been bridged, a blue line is time at the water, and a red dot is a step that's too fast."
        </p>
        <p class="muted">
          "A tracker's positions wobble, which looks like speed. Jitter, under Joins, allows for that: a step is too fast only if it's longer than the top speed allows, plus the Jitter. Proposals still keep to the top speed itself."
        </p>
        <p class="muted">
          "Your work is saved in this browser as you go, but only for one recording. To keep it, download the study from Results."
        </p>
      </div>
      <shortcuts.Sheet commands={commands.all}/>
    </div>
    <footer><button class="primary" on.click={commands.set_help(false)}>"Close"</button></footer>
  </dialog.Dialog>
}
