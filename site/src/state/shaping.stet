// Her changes to the waters. Each is one step to undo, or else a notice says why it's refused.
import widgets/toasts
import ../rules/outline { Corner }
import ../rules/projection
import ../rules/study { Study }
import ../rules/vector { Vector }
import ../rules/water { Ring }
import ../rules/waters { Refusal, Shape, Water, Waters }
import ../rules/wording
import ./camera
import ./outlining
import ./session
import ./watering

pub type Handle = center | edge | corner(Size)

// A drag shows at once, but is only a step to undo when it's let go.
data Drag { name: Text, handle: Handle, shape: Shape }

var drag: Drag? = none
var picked_name = ""
var last_kept = session.current.waters

live kept = session.current.waters

pub live is_dragging = @drag is not none

// What's drawn may break a rule in the middle of a drag, and then the times don't follow it.
pub live shown = @kept.all.map(water => {
  if @drag is some(held) and held.name == water.name {
    Water { ..water, shape: held.shape }
  } else {
    water
  }
})

pub live current = Waters.of(@shown) catch _ { @kept }
pub live is_refused = @current.all != @shown

// The water that has the handles and the fields.
live index: Size = @kept.find(@picked_name) else 0
pub live picked = @shown[@index]

pub fn pick(name: Str) { @picked_name = name }

// The picked water is known by its name, which an edit may change.
fn commit(waters: Waters, picked_index: Size) {
  name = copy waters.all[picked_index].name
  session.commit(Study { ..session.current, waters })
  @picked_name = name
}

fn warn(refusal: Refusal) { toasts.show(wording.refusal(refusal), kind: :warning) }

fn ring_in_view() -> Shape {
  :ring(Ring.around(camera.place_under(projection.middle), projection.height / 8.0 / camera.scale))
}

pub fn add_ring() {
  commit(@kept.added(ring_in_view()), @kept.all.size) catch e { warn(e) }
}

pub fn remove() {
  commit(@kept.removed(@index), 0) catch e { warn(e) }
}

pub fn rename(typed: Str) {
  commit(@kept.renamed(@index, typed), @index) catch e { warn(e) }
}

pub fn move(from: Size, to: Size) {
  commit(@kept.moved(from, to), to) catch e { warn(e) }
}

fn reshape(index: Size, shape: Shape) {
  commit(@kept.reshaped(index, shape), index) catch e { warn(e) }
}

pub fn set_ring(center: Vector, meters: F64) { reshape(@index, :ring(Ring.around(center, meters))) }

pub fn make_ring() { reshape(@index, ring_in_view()) }

// This adds a water if there's none of that name, as when an Undo has taken it away meanwhile.
pub fn set_outline(name: Text?, corners: [Corner]) fails Refusal {
  shape = Shape.outline(corners.list())
  if name is some(known) and @kept.find(known) is some(index) {
    commit(@kept.reshaped(index, shape), index)
  } else {
    commit(@kept.added(shape), @kept.all.size)
  }
}

pub fn grab(handle: Handle) {
  @drag = Drag { name: @picked.name, handle, shape: @picked.shape }
}

pub fn cancel() { @drag = none }

pub fn drag_to(place: Vector) {
  if edit @drag is some(held) { move_handle(edit held.shape, held.handle, place) }
}

fn move_handle(edit shape: Shape, handle: Handle, place: Vector) {
  match edit shape {
    :ring(ring) if handle == :center => ring = Ring.around(place, ring.meters())
    :ring(ring) => ring = Ring.around(ring.center(), ring.center().distance_to(place))
    :outline(corners) => if handle is :corner(i) { corners[i] = Corner.at(place) }
  }
}

pub fn release() {
  ended = @drag.take() else return
  if @kept.find(ended.name) is some(index) { reshape(index, ended.shape) }
}

// The page knows a water by its name, which Undo, Redo or another tab may change as well as she.
task follow_renaming {
  restart on @kept

  (from, to) = @kept.renaming_since(replace(edit @last_kept, @kept)) else return
  if @picked_name == from { @picked_name = to }
  watering.follow_renaming(from, to)
  outlining.follow_renaming(from, to)
}

task open_recording {
  restart on session.recording

  @picked_name = ""
}
