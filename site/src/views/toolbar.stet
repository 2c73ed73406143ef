// What can be done with the selected track. It floats over the map.
import icons { Icon }
import widgets/dialog
import widgets/menus
import ../rules/herd { Track }
import ../rules/partners
import ../rules/wording
import ../state/editing
import ../state/playback
import ../state/selection
import ../state/session
import ./coats { Tag }

pub view Toolbar() {
  if selection.track is some(track) {
    // The replay stops as she reaches for a tool, so the frame that she sees is the one it acts on.
    <div class="tools" role="group" aria-label="Selected track" on.pointerdown={playback.pause()}>
      <Tag track={track}/>
      <button class="ghost small" disabled={not editing.can_cut} on.click={editing.cut()}>
        <Icon name={icons.scissors}/>"Cut here"
      </button>
      <menus.Menu class="ghost small">
        view label() { <Icon name={icons.shuffle}/>"Swap tails with" }
        <SwapChoices track={track}/>
      </menus.Menu>
      <menus.Menu class="ghost small">
        view label() { <Icon name={icons.link}/>"Join to" }
        <JoinChoices track={track}/>
      </menus.Menu>
      <Identity key={track} track={track}/>
      <Leaps track={track}/>
    </div>
  } else {
    <p class="hint">"Pick an animal or a fragment to cut, swap or join it."</p>
  }
}

view SwapChoices(track: Track) {
  live choices = editing.swap_partners(track)

  for choice in @choices {
    <menus.MenuItem on.click={editing.swap(track, choice.track)}>
      <Tag track={choice.track}/>
      <small class="detail">"{wording.length(choice.meters)} away"</small>
    </menus.MenuItem>
  }
  if @choices.is_empty() {
    <menus.MenuItem disabled on.click={}>"Nothing to swap with at this frame"</menus.MenuItem>
  }
}

view JoinChoices(track: Track) {
  live choices = partners.to_join(session.herd, session.paths, track)

  for choice in @choices {
    <menus.MenuItem on.click={editing.join(choice.track, track)}>
      <Tag track={choice.track}/>
      <small class="detail">
        "{wording.gap(session.herd, choice.join)} gap, at {wording.speed(session.herd, choice.join)}"
      </small>
    </menus.MenuItem>
  }
  if @choices.is_empty() {
    <menus.MenuItem disabled on.click={}>
      "Every other track shares a frame with this one"
    </menus.MenuItem>
  }
}

view Identity(track: Track) {
  var is_renaming = false

  if session.herd.is_animal(track) {
    <button class="ghost small" on.click={@is_renaming = true}>
      <Icon name={icons.pencil}/>"Rename"
    </button>
    <button class="ghost small" on.click={editing.send_to_pile(track)}>
      <Icon name={icons.arrow_down_to_line}/>"Send to pile"
    </button>
    if @is_renaming {
      <RenameDialog track={track} on.close={@is_renaming = false}/>
    }
  } else {
    <button class="ghost small" on.click={editing.make_animal(track)}>
      <Icon name={icons.plus}/>"Make it an animal"
    </button>
  }
}

view RenameDialog(track: Track, on.close) {
  var name = session.label(track)
  var problem = ""

  fn save() {
    editing.rename(track, @name) catch refusal {
      @problem = match refusal {
        :blank => "Give the animal a name."
        :taken => "Another animal has that name."
      }

      return
    }

    on.close()
  }

  <dialog.Dialog aria-label="Rename the animal" on.close={on.close()}>
    <form on.submit={save()}>
      <label>
        "Name" <input autofocus maxlength="40" value={edit @name} on.input={@problem = ""}/>
      </label>
      if @problem != "" { <p class="danger" role="alert">{@problem}</p> }
      <footer>
        <button type="button" on.click={on.close()}>"Cancel"</button>
        <button class="primary">"Save"</button>
      </footer>
    </form>
  </dialog.Dialog>
}

// Each press goes to the next step that's too fast, where a cut may be due.
view Leaps(track: Track) {
  live leaps = session.strips.get(track)?.leaps else []

  if @leaps.first() is some(first) {
    <button
      class="ghost small leaps"
      on.click={playback.seek(@leaps.first_where(frame => frame > playback.frame) else first)}
    >
      <Icon name={icons.zap}/>"{@leaps.size.with_noun("step", "steps")} too fast"
    </button>
  }
}
