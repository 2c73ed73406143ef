// Dragging a fragment out of the pile and onto a lane.
import ../rules/herd { Track }
import ../rules/partners
import ./editing
import ./session

var held: Track? = none
pub var over: Track? = none  // The lane that the pointer is on.

pub live is_held = @held is not none

// The fragment that's being carried, once the pointer has taken it as far as a lane.
pub live lifted = if @over is not none and @held is some(track) {
  session.strips.get(track).map(it => copy it)
} else {
  none
}

live open_lanes = if @lifted is some(strip) {
  partners.to_join(session.herd, session.paths, strip.track).map(it => it.track)
} else {
  []
}

pub fn fits(lane: Track) -> Bool { @open_lanes.has(lane) }

pub fn grab(track: Track) { @held = track }
pub fn move_over(lane: Track?) { @over = lane }
pub fn cancel() { (@held, @over) = (none, none) }

pub fn drop() {
  if @held is some(track) and @over is some(lane) { editing.join(lane, track) }
  cancel()
}

// After an Undo in the middle of a drag, the held track's number may mean another.
task let_go_at_edit {
  restart on session.herd

  cancel()
}
