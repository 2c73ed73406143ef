// The corners of the outline that she's making, as lines to type or paste.
import ../state/bookmarks
import ../state/outlining { Draft }

pub view OutlineEditor(draft: Draft) {
  <form class="panel" on.submit={outlining.save()}>
    <section class="stack summary">
      <h2>
        if bookmarks.outlined is some(name) { "The outline of {name}" } else { "A new outline" }
      </h2>
      <p class="muted">
        "Click along the shore on the map, and end at the first corner. Or type or paste the corners here."
      </p>
    </section>
    <label>
      "Corners, as x,y lines in meters"
      <textarea
        placeholder="0, 0\n40, 0\n40, 10\n0, 10"
        spellcheck="false"
        value={draft.lines}
        on.input={outlining.set_lines(value)}
      ></textarea>
    </label>
    if draft.problem != "" { <p class="alert danger" role="alert">{draft.problem}</p> }
    <div class="row">
      <button
        type="button"
        class="ghost small"
        disabled={outlining.corners.is_empty()}
        on.click={outlining.drop_corner()}
      >
        "Take back a corner"
      </button>
      <button
        type="button"
        class="ghost small"
        disabled={draft.lines.is_empty()}
        on.click={outlining.set_lines("")}
      >
        "Clear"
      </button>
    </div>
    <footer>
      <button type="button" on.click={outlining.cancel()}>"Cancel"</button>
      <button class="primary">"Save the outline"</button>
    </footer>
  </form>
}
