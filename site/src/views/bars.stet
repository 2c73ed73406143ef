// The tracks as bars on the timeline.
import ../rules/herd { Track }
import ../rules/recording { Span }
import ../rules/strips { Strip }
import ../rules/wording
import ../state/carrying
import ../state/review
import ../state/selection
import ../state/session
import ../state/timeline
import ../state/watering
import ./coats { coat }

// More than this would only be a red smear.
const most_leaps_drawn = 200

fn is_highlighted(track: Track) -> Bool { selection.track == track or review.is_about(track) }

pub view Lane(strip: Strip) {
  live runs = watering.survey.runs(session.paths.get(strip.track) else [])

  <div
    class="lane coat-{coat(strip.track)}"
    class.selected={is_highlighted(strip.track)}
    class.blocked={carrying.lifted is not none and not carrying.fits(strip.track)}
    on.pointerdown={selection.select(strip.track)}
  >
    for i, run in @runs key i { <Bar class="visit" span={run}/> }
    <Pieces strip={strip}/>
    if carrying.over == strip.track and carrying.lifted is some(carried) {
      <Bar class="ghost-bar" span={carried.span}/>
    }
  </div>
}

// A track in the pile.
pub view Loose(strip: Strip) {
  live span = strip.span

  <div class="loose coat-0" class.selected={is_highlighted(strip.track)}>
    <Pieces strip={strip}/>
    <Bar
      class="grip"
      span={@span}
      title="{session.label(strip.track)}, {wording.time_of(session.recording, @span.first)} to {wording.time_of(session.recording, @span.last)}"
      on.pointerdown={
        selection.select(strip.track)
        if event.button == 0 { carrying.grab(strip.track) }
      }
    />
  </div>
}

view Pieces(strip: Strip) {
  if strip.pieces.size > 1 { <Bar class="thread" span={strip.span}/> }
  for i, piece in strip.pieces key i { <Bar class="piece" span={piece}/> }
  for frame in strip.leaps.first_items(most_leaps_drawn) {
    <span class="leap" style.left="{timeline.left(F64(frame))}%"></span>
  }
}

view Bar(span: Span, ...span) {
  <span
    style.left="{timeline.left(F64(span.first))}%"
    style.width="{timeline.width(span)}%"
    ...
  ></span>
}
