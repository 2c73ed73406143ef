// The panels beside the map.
import widgets/tabs
import ../state/review { Panel }
import ../state/session
import ./coats
import ./joins_panel

pub view Side() {
  <aside>
    <Progress/>
    <tabs.Tabs
      id="panels"
      aria-label="Panels"
      items={[Panel.joins]}
      selected={review.panel}
      on.select={review.show_panel(value)}
    >
      view label(panel) { "Joins " <span class="count">{review.joins.size}</span> }
    </tabs.Tabs>
    <tabs.Panel id="panels" class="content"><joins_panel.JoinsPanel/></tabs.Panel>
  </aside>
}

// Every point is counted once here, with an animal or in the pile.
view Progress() {
  live all = session.herd.tracks.size
  live assigned = @all - session.pile_points

  <div class="progress">
    <p>
      <span>
        <strong>{@assigned.with_commas()}</strong>
        " {if @assigned == 1 { "point" } else { "points" }} with {session.lanes.size.with_noun("animal", "animals")}"
      </span>
      <span class="muted">"{session.pile_points.with_commas()} unassigned"</span>
    </p>
    <div class="shares" aria-hidden="true">
      for strip in session.lanes {
        <span
          class="coat-{coats.coat(strip.track)}"
          style.width="{100.0 * F64(strip.points) / F64(@all)}%"
        ></span>
      }
    </div>
  </div>
}
