// Her changes to the waters. Each is one step to undo, or else a notice says why it's refused.
import widgets/toasts
import ../rules/projection
import ../rules/study { Study }
import ../rules/vector { Vector }
import ../rules/water { Ring }
import ../rules/waters { Refusal, Shape, Waters }
import ../rules/wording
import ./camera
import ./session

pub type Handle = center | edge

// A drag shows at once, but is only a step to undo when it's let go.
data Drag { name: Text, handle: Handle, shape: Shape }

var drag: Drag? = none
var picked_name = ""

live kept = session.current.waters

pub live is_dragging = @drag is not none

pub live current = if @drag is some(held) and @kept.find(held.name) is some(index) {
  @kept.reshaped(index, held.shape) catch _ { @kept }
} else {
  @kept
}

// The water that has the handles and the fields.
live index: Size = @kept.find(@picked_name) else 0
pub live picked = @current.all[@index]

pub fn pick(name: Str) { @picked_name = name }

// The picked water is known by its name, which an edit may change.
fn commit(waters: Waters, picked_index: Size) {
  name = copy waters.all[picked_index].name
  session.commit(Study { ..session.current, waters })
  @picked_name = name
}

fn warn(refusal: Refusal) { toasts.show(wording.refusal(refusal), kind: :warning) }

fn ring_in_view() -> Shape {
  :ring(Ring.around(camera.place_under(projection.middle), projection.height / 8.0 / camera.scale))
}

pub fn add_ring() {
  commit(@kept.added(ring_in_view()), @kept.all.size) catch e { warn(e) }
}

pub fn remove() {
  commit(@kept.removed(@index), 0) catch e { warn(e) }
}

pub fn rename(typed: Str) {
  commit(@kept.renamed(@index, typed), @index) catch e { warn(e) }
}

pub fn move(from: Size, to: Size) {
  commit(@kept.moved(from, to), to) catch e { warn(e) }
}

fn reshape(index: Size, shape: Shape) {
  commit(@kept.reshaped(index, shape), index) catch e { warn(e) }
}

pub fn set_ring(center: Vector, meters: F64) { reshape(@index, :ring(Ring.around(center, meters))) }

pub fn grab(handle: Handle) {
  @drag = Drag { name: @picked.name, handle, shape: @picked.shape }
}

pub fn cancel() { @drag = none }

pub fn drag_to(place: Vector) {
  held = copy (@drag else return)
  :ring(ring) = held.shape else return
  moved = match held.handle {
    :center => Ring.around(place, ring.meters())
    :edge => Ring.around(ring.center(), ring.center().distance_to(place))
  }

  @drag = Drag { ..held, shape: :ring(moved) }
}

pub fn release() {
  ended = @drag.take() else return
  if @kept.find(ended.name) is some(index) { reshape(index, ended.shape) }
}

task open_recording {
  restart on session.recording

  @picked_name = ""
}
