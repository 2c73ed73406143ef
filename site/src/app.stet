// Mending Animal Tracks. rules/ has the pure code and its claims, state/ has what the page knows,
// and views/ draws it.
import extra/panes { Pane, Panes }
import widgets/toasts
import widgets/tooltips
import ./rules/crossings
import ./rules/herd { Herd }
import ./rules/proposals
import ./rules/saving
import ./rules/wording
import ./state/commands
import ./state/editing
import ./state/review
import ./state/session
import ./state/store
import ./views/help
import ./views/lanes
import ./views/map
import ./views/side
import ./views/top_bar
import ./views/transport

// Only an edit by hand may go against a ruling or the top speed. Everything else on the page has to
// move points through the two functions that check a proposal as it's taken.
claim never uses Herd.join except [editing.join, proposals.accept]
claim never uses Herd.swap_tails except [editing.swap, crossings.swap]
claim never uses Herd.cut except [editing.cut]
claim never uses Herd.restore except [saving.restore]

// A forbidden join is allowed again only when she asks for that.
claim never uses Herd.allow except [review.allow]

// No key or button may undo or redo her work without first looking for an unsaved outline.
claim never uses session.undo except [commands.undo]
claim never uses session.redo except [commands.redo]

// On a narrow screen the panels go below the lanes, which leaves those less room.
fn first_lanes_height() -> Int {
  (width, height) = Window.size()
  (height * (if width <= 760 { 21 } else { 42 }) / 100).clamp(100, 330)
}

// Upright or on its side. style.css makes room for the map at the same sizes.
fn is_phone() -> Bool {
  Window.matches_media("(max-width: 760px), (max-height: 500px)")
}

view Page() {
  // Until the saved work has been read, an edit would go to the sample and replace it.
  <div on.keydown={if not store.is_loading { commands.press(event) }}>
    if store.is_loading {
      <p class="loading muted" role="status">"Opening your work…"</p>
    } else {
      <Editor/>
    }
    if commands.shows_help { <help.Help/> }
    <toasts.ToastList/>
    <tooltips.Tooltips/>
  </div>
}

view Editor() {
  var lanes_height = first_lanes_height()
  var is_on_phone = is_phone()
  live layout: List<Pane> = [
    Pane { label: "Map", least: if @is_on_phone { 240 } else { 120 } },
    Pane { label: "Lanes", size: @lanes_height, least: 100 },
  ]
  live latest_time = wording.time_of(session.recording, session.recording.last_frame())

  task follow_window {
    loop {
      await Window.wait_for(["resize"])
      @is_on_phone = is_phone()
    }
  }

  <div class="app" style.--time-length={@latest_time.size}>
    <top_bar.TopBar/>
    <main class="stage">
      <Panes panes={@layout} is_stacked={true}>
        view pane(index) {
          if index == 0 {
            <map.Overhead/>
          } else {
            <div class="timeline"><transport.Transport/><lanes.Lanes/></div>
          }
        }
      </Panes>
    </main>
    <side.Side/>
  </div>
}
