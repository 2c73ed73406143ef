// The timeline, with a lane for each animal and the unassigned pile below them.
import ../rules/herd { Track }
import ../rules/recording { Span }
import ../rules/strips { Strip }
import ../rules/water
import ../rules/wording
import ../state/playback
import ../state/review
import ../state/selection
import ../state/session
import ../state/timeline
import ../state/watering
import ./coats { coat }

// More than this would only be a red smear.
const most_leaps_drawn = 200

var is_scrubbing = false

fn scrub(event: PointerEvent) {
  playback.seek(timeline.frame_at(event.x / max(event.width, 1.0)))
}

fn is_marked(track: Track) -> Bool { selection.track == track or review.is_about(track) }

pub view Lanes() {
  live rows = strips.pack(session.pile)

  <section class="lanes" aria-label="Lanes">
    <div class="names">
      <div class="corner"></div>
      for strip in session.lanes {
        <button
          class="plain name coat-{coat(strip.track)}"
          aria-pressed={selection.track == strip.track}
          on.click={selection.select(strip.track)}
        >
          {session.label(strip.track)}
        </button>
      }
      <p class="pile-name">
        <strong>"Unassigned"</strong>
        <small>{session.pile.size.with_noun("fragment", "fragments")}</small>
      </p>
    </div>
    <div
      class="window"
      on.pointerdown={
        @is_scrubbing = event.button == 0
        if @is_scrubbing { scrub(event) }
      }
      on.pointermove={if @is_scrubbing { scrub(event) }}
      on.pointerup={@is_scrubbing = false}
      on.pointercancel={@is_scrubbing = false}
    >
      <div
        class="film"
        style.width="{100.0 * timeline.zoom}%"
        style.margin-left="{-timeline.slide}%"
      >
        <div class="ruler">
          for i, tick in timeline.ticks key i {
            <span style.left="{timeline.left(F64(tick.frame))}%">{tick.label}</span>
          }
        </div>
        for strip in session.lanes { <Lane strip={strip}/> }
        <div class="pile">
          for i, row in @rows key i {
            <div class="pile-row">
              for strip in row { <Loose strip={strip}/> }
            </div>
          }
        </div>
        <div class="playhead" style.left="{timeline.left(playback.moment)}%"></div>
      </div>
    </div>
  </section>
}

view Lane(strip: Strip) {
  live visits =
    water.visits(session.recording, session.paths.get(strip.track) else [], watering.hole)

  <div
    class="lane coat-{coat(strip.track)}"
    class.selected={is_marked(strip.track)}
    on.pointerdown={selection.select(strip.track)}
  >
    for i, visit in @visits key i { <Bar class="visit" span={visit}/> }
    <Pieces strip={strip}/>
  </div>
}

// A track in the pile.
view Loose(strip: Strip) {
  live span = strip.span

  <div class="loose coat-0" class.selected={is_marked(strip.track)}>
    <Pieces strip={strip}/>
    <Bar
      class="grip"
      span={@span}
      title="{session.label(strip.track)}, {wording.time_of(session.recording, @span.first)} to {wording.time_of(session.recording, @span.last)}"
      on.pointerdown={selection.select(strip.track)}
    />
  </div>
}

view Pieces(strip: Strip) {
  if strip.pieces.size > 1 { <Bar class="thread" span={strip.span}/> }
  for i, piece in strip.pieces key i { <Bar class="piece" span={piece}/> }
  for frame in strip.leaps.first_items(most_leaps_drawn) {
    <span class="leap" style.left="{timeline.left(F64(frame))}%"></span>
  }
}

view Bar(span: Span, ...span) {
  <span
    style.left="{timeline.left(F64(span.first))}%"
    style.width="{timeline.width(span)}%"
    ...
  ></span>
}
