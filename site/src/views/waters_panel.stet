// The waters in her order, and the name and the shape of the one that she has picked.
import icons { Icon }
import extra/sortable { Sortable }
import ../rules/ring { Ring }
import ../rules/vector { Vector }
import ../rules/waters { Shape, most_waters }
import ../rules/wording
import ../state/bookmarks
import ../state/outlining
import ../state/shaping
import ./outline_editor { OutlineEditor }

fn describe(shape: Shape) -> Text {
  match shape {
    :ring(ring) => "Ring of {wording.length(ring.meters())}"
    :outline(corners) => "{corners.size} corners"
  }
}

pub view WatersPanel() {
  if outlining.draft is some(draft) { <OutlineEditor draft={draft}/> } else { <Listing/> }
}

view Listing() {
  live is_full = shaping.in_effect.all.size == most_waters

  <div class="panel">
    <section class="stack summary">
      <h2>"The waters"</h2>
      <p class="muted">
        "A study has up to {most_waters}. Where they overlap, a sighting is only at the first in this list."
      </p>
    </section>
    // These keys move a row here, so they mustn't reach the page's shortcuts.
    <div on.keydown={if event.key is " " | "ArrowUp" | "ArrowDown" { event.stop_propagation() }}>
      <Sortable
        class="waters"
        items={shaping.in_effect.all}
        id={water => water.name}
        name={water => water.name}
        label="Waters, in order"
        by_handle_only={true}
        on.move={shaping.move(value.from.index, value.to.index)}
      >
        view row(water) {
          <button
            class="plain water"
            aria-pressed={water.name == shaping.picked.name}
            on.click={bookmarks.pick(water.name)}
          >
            <strong>{water.name}</strong>
            <span class="muted">{describe(water.shape)}</span>
          </button>
        }
      </Sortable>
    </div>
    <div class="buttons">
      <button disabled={@is_full} on.click={if event.click_count < 2 { shaping.add_ring() }}>
        <Icon name={icons.circle}/>"Add a ring"
      </button>
      <button disabled={@is_full} on.click={outlining.begin_new()}>
        <Icon name={icons.pentagon}/>"Add an outline"
      </button>
    </div>
    <Picked/>
  </div>
}

view Picked() {
  <div class="fields naming">
    <label>
      "Name of the water"
      <input maxlength="40" value={shaping.picked.name} on.change={shaping.rename(value)}/>
    </label>
    // Another water is picked in its place, so a double click mustn't remove that too.
    <button
      disabled={shaping.in_effect.all.size == 1}
      on.click={if event.click_count < 2 { shaping.remove() }}
    >
      <Icon name={icons.trash_2}/>"Remove it"
    </button>
  </div>
  match shaping.picked.shape {
    :ring(ring) => {
      <RingFields ring={ring}/>
      <div class="buttons">
        <button on.click={outlining.begin_picked()}>"Make it an outline"</button>
      </div>
    }
    :outline(_) => {
      <p class="muted">"Drag its corners on the map, or edit them as x,y lines."</p>
      <div class="buttons">
        <button on.click={outlining.begin_picked()}>"Edit the corners"</button>
        <button on.click={shaping.make_ring()}>"Make it a ring"</button>
      </div>
    }
  }
}

view RingFields(ring: Ring) {
  live center = ring.center()
  live radius = ring.meters()

  <div class="fields shape">
    <label>
      "Center x (m)"
      <input
        value={@center.x}
        on.change={shaping.set_ring(Vector { ..@center, x: value }, @radius)}
      />
    </label>
    <label>
      "Center y (m)"
      <input
        value={@center.y}
        on.change={shaping.set_ring(Vector { ..@center, y: value }, @radius)}
      />
    </label>
    <label>
      "Radius (m)"
      <input
        inputmode="decimal"
        value={@radius}
        on.change={if value > 0.0 { shaping.set_ring(@center, value) }}
      />
    </label>
  </div>
}
