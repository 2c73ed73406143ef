// The circle that counts as the water, and the times that follow from it.
import widgets/toasts
import ../rules/recording { thousandths }
import ../rules/results
import ../rules/study { Study }
import ../rules/vector { Vector }
import ../rules/visits { Seconds, Settings, Survey }
import ../rules/water { Ring }
import ../rules/waters { Waters }
import ./session

pub type Handle = center | edge

// A drag shows at once, but is only a step to undo when it's let go.
data Drag { handle: Handle, hole: Ring }

var drag: Drag? = none

pub live is_dragging = @drag is not none
pub live hole = @drag?.hole else first_ring()

// This is the slow part, so it's kept while only the tracks or the limits change.
live sites = Waters(@hole).sites_of(session.recording.points)

pub live survey = Survey {
  recording: session.recording,
  sites: @sites,
  longest_gap: session.limits.longest_gap,
  settings: session.current.settings,
}

pub live totals = results.totals(session.herd, session.paths, @survey, none)
pub live left_in_pile = results.left_in_pile(session.herd, session.paths, @survey, none)

pub fn set(center: Vector, meters: F64) { commit(Ring.around(center, meters)) }

fn commit(ring: Ring) {
  session.commit(Study { ..session.current, waters: Waters(ring) })
}

fn first_ring() -> Ring {
  :ring(ring) = session.current.waters.all[0].shape else panic("nothing makes an outline yet")
  ring
}

pub fn grab(handle: Handle) { @drag = Drag { handle, hole: @hole } }
pub fn cancel() { @drag = none }

pub fn drag_to(place: Vector) {
  handle = @drag?.handle else return
  moved = match handle {
    :center => Ring.around(place, @hole.meters())
    :edge => Ring.around(@hole.center(), @hole.center().distance_to(place))
  }

  @drag = Drag { handle, hole: moved }
}

pub fn release() {
  if @drag.take() is some(ended) { commit(ended.hole) }
}

pub fn set_longest_break(typed: F64) {
  longest_break = Seconds.of(thousandths(typed))
    else return toasts.show("The longest break has to be from 0 to 86,400.", kind: :warning)
  commit_settings(Settings { ..session.current.settings, longest_break })
}

pub fn set_shortest_visit(typed: F64) {
  shortest_visit = Seconds.of(thousandths(typed))
    else return toasts.show("The shortest visit has to be from 0 to 86,400.", kind: :warning)
  commit_settings(Settings { ..session.current.settings, shortest_visit })
}

fn commit_settings(settings: Settings) { session.commit(Study { ..session.current, settings }) }
