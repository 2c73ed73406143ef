// The timeline, with a lane for each animal and the unassigned pile below them.
import page
import ../rules/herd { Track }
import ../rules/strips
import ../state/carrying
import ../state/playback
import ../state/selection
import ../state/session
import ../state/timeline
import ./bars { Lane, Loose }
import ./coats { coat }

var is_pressed = false

fn press(event: PointerEvent) {
  @is_pressed = event.button == 0
  if @is_pressed { scrub(event) }
}

fn move(event: PointerEvent) {
  if not @is_pressed { return }
  if carrying.is_held { carrying.move_over(lane_at(event.client_y)) } else { scrub(event) }
}

fn release(is_dropped: Bool) {
  @is_pressed = false
  if is_dropped { carrying.drop() } else { carrying.cancel() }
}

fn scrub(event: PointerEvent) {
  playback.seek(timeline.frame_at(event.x / max(event.width, 1.0)))
}

fn lane_at(client_y: F64) -> Track? {
  top = try page.rect(".lane")
  session.lanes.get(((client_y - top.y) / top.height).floor().to_int_clamped())?.track
}

pub view Lanes() {
  live rows = strips.pack(session.pile)

  <section class="lanes" aria-label="Lanes">
    <div class="names">
      <div class="corner"></div>
      for strip in session.lanes {
        <button
          class="plain name coat-{coat(strip.track)}"
          aria-pressed={selection.track == strip.track}
          on.click={selection.select(strip.track)}
        >
          {session.label(strip.track)}
        </button>
      }
      <p class="pile-name">
        <strong>"Unassigned"</strong>
        <small>{session.pile.size.with_noun("fragment", "fragments")}</small>
      </p>
    </div>
    <div
      class="window"
      on.pointerdown={press(event)}
      on.pointermove={move(event)}
      on.pointerup={release(true)}
      on.pointercancel={release(false)}
    >
      <div
        class="film"
        style.width="{100.0 * timeline.zoom}%"
        style.margin-left="{-timeline.slide}%"
      >
        <div class="ruler">
          for i, tick in timeline.ticks key i {
            <span style.left="{timeline.left(F64(tick.frame))}%">{tick.label}</span>
          }
        </div>
        for strip in session.lanes { <Lane strip={strip}/> }
        <div class="pile">
          for i, row in @rows key i {
            <div class="pile-row">
              for strip in row { <Loose strip={strip}/> }
            </div>
          }
        </div>
        <div class="playhead" style.left="{timeline.left(playback.moment)}%"></div>
      </div>
    </div>
  </section>
}
