// The panels beside the map.
import widgets/tabs
import ../state/review { Panel }
import ../state/session
import ./coats
import ./crossings_panel
import ./joins_panel
import ./results_panel
import ./waters_panel

pub view Side() {
  <aside>
    <Progress/>
    <tabs.Tabs
      id="panels"
      aria-label="Panels"
      items={Panel.all}
      selected={review.panel}
      on.select={review.show_panel(value)}
    >
      view label(panel) {
        match panel {
          :joins => <Counted label="Joins" count={review.joins.size}/>
          :crossings => <Counted label="Crossings" count={review.doubtful_crossings.size}/>
          :waters => "Waters"
          :results => "Results"
        }
      }
    </tabs.Tabs>
    <tabs.Panel id="panels" class="content">
      match review.panel {
        :joins => <joins_panel.JoinsPanel/>
        :crossings => <crossings_panel.CrossingsPanel/>
        :waters => <waters_panel.WatersPanel/>
        :results => <results_panel.ResultsPanel/>
      }
    </tabs.Panel>
  </aside>
}

view Counted(label: Str, count: Int) {
  <span>"{label} "<span class="count">{count}</span></span>
}

// Every point is counted once here, with an animal or in the pile.
view Progress() {
  live all = session.herd.tracks.size
  live assigned = @all - session.pile_points

  <div class="progress">
    <p>
      <span>
        <strong>{@assigned.with_commas()}</strong>
        " {if @assigned == 1 { "point" } else { "points" }} with {session.lanes.size.with_noun("animal", "animals")}"
      </span>
      <span class="muted">"{session.pile_points.with_commas()} unassigned"</span>
    </p>
    <div class="shares" aria-hidden="true">
      for strip in session.lanes {
        <span
          class="coat-{coats.coat(strip.track)}"
          style.width="{100.0 * F64(strip.points) / F64(@all)}%"
        ></span>
      }
    </div>
  </div>
}
