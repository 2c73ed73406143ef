// The page's title, and the buttons that act on the whole study.
import icons { Icon }
import ../rules/wording
import ../state/commands
import ../state/session
import ./paste

fn summary() -> Text {
  recording = session.recording
  length = wording.short_clock(recording.seconds(recording.last_frame() - recording.first_frame()))
  points = recording.points.size.with_noun("point", "points")
  "{if session.current.is_sample { "A simulated herd of zebra" } else { "Your recording" }} · {length} · {points}"
}

pub view TopBar() {
  var is_pasting = false

  <header>
    <h1>"Mending Animal Tracks"</h1>
    <p class="summary muted">{summary()}</p>
    <button
      class="ghost icon"
      aria-label="Undo"
      data-tip="Undo"
      disabled={not commands.can_undo}
      on.click={commands.undo()}
    >
      <Icon name={icons.undo_2}/>
    </button>
    <button
      class="ghost icon"
      aria-label="Redo"
      data-tip="Redo"
      disabled={not commands.can_redo}
      on.click={commands.redo()}
    >
      <Icon name={icons.redo_2}/>
    </button>
    <button
      class="ghost icon"
      aria-label="Help"
      data-tip="Help"
      data-tip-keys="?"
      on.click={commands.set_help(true)}
    >
      <Icon name={icons.circle_help}/>
    </button>
    <button aria-label="Paste positions" on.click={@is_pasting = true}>
      <Icon name={icons.clipboard_paste}/><span>"Paste"<span class="long">" positions"</span></span>
    </button>
    if @is_pasting { <paste.PasteDialog on.close={@is_pasting = false}/> }
  </header>
}
