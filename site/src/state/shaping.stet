// Her changes to the waters. Each is one step to undo, or else a notice says why it's refused.
import widgets/toasts
import ../rules/outline { Corner }
import ../rules/projection
import ../rules/ring { Ring }
import ../rules/study { Study }
import ../rules/vector { Vector }
import ../rules/waters { Refusal, Shape, Water, Waters }
import ../rules/wording
import ./bookmarks
import ./camera
import ./session

pub type Handle = center | edge | corner(Size)

// A drag shows at once, but is only a step to undo when it's let go.
data Drag { name: Text, handle: Handle, shape: Shape }

var drag: Drag? = none

pub live is_dragging = @drag is not none

// There are three versions of the waters, which differ only during a drag.
// - `kept` is what the study has, and what every edit starts from.
// - `shown` is what the map draws. It has the dragged shape, even if that breaks a rule.
// - `in_effect` is what the panels and the times go by. It's `shown`, unless that breaks a rule,
//   and then it's `kept`.
live kept = session.current.waters

pub live shown = @kept.all.map(water => {
  if @drag is some(held) and held.name == water.name {
    Water { ..water, shape: held.shape }
  } else {
    water
  }
})

pub live in_effect = Waters.of(@shown) catch _ { @kept }
pub live is_refused = @in_effect.all != @shown

// The water that has the handles and the fields.
live index: Size = @kept.find(bookmarks.picked) else 0
pub live picked = @shown[@index]

// The water that an edit was about is left picked.
fn commit(waters: Waters, picked_index: Size) {
  name = copy waters.all[picked_index].name
  session.commit(Study { ..session.current, waters })
  bookmarks.pick(name)
}

fn warn(refusal: Refusal) { toasts.show(wording.refusal(refusal), kind: :warning) }

fn ring_in_view() -> Shape {
  :ring(Ring.around(camera.place_under(projection.middle), projection.height / 8.0 / camera.scale))
}

pub fn add_ring() {
  commit(@kept.added(ring_in_view()), @kept.all.size) catch e { warn(e) }
}

pub fn remove() {
  commit(@kept.removed(@index), 0) catch e { warn(e) }
}

pub fn rename(typed: Str) {
  commit(@kept.renamed(@index, typed), @index) catch e { warn(e) }
}

pub fn move(from: Size, to: Size) {
  commit(@kept.moved(from, to), to) catch e { warn(e) }
}

fn reshape(index: Size, shape: Shape) {
  commit(@kept.reshaped(index, shape), index) catch e { warn(e) }
}

pub fn set_ring(center: Vector, meters: F64) { reshape(@index, :ring(Ring.around(center, meters))) }

pub fn make_ring() { reshape(@index, ring_in_view()) }

// This adds a water if the outline isn't for one, or if an Undo has taken that away meanwhile.
pub fn set_outline(corners: [Corner]) fails Refusal {
  shape = Shape.outline(corners.list())
  if @kept.find(bookmarks.outlined) is some(index) {
    commit(@kept.reshaped(index, shape), index)
  } else {
    commit(@kept.added(shape), @kept.all.size)
  }
}

pub fn grab(handle: Handle) {
  @drag = Drag { name: @picked.name, handle, shape: @picked.shape }
}

pub fn cancel() { @drag = none }

pub fn drag_to(place: Vector) {
  if edit @drag is some(held) { move_handle(edit held.shape, held.handle, place) }
}

fn move_handle(edit shape: Shape, handle: Handle, place: Vector) {
  match edit shape {
    :ring(ring) if handle == :center => ring = Ring.around(place, ring.meters())
    :ring(ring) => ring = Ring.around(ring.center(), ring.center().distance_to(place))
    :outline(corners) => if handle is :corner(i) { corners[i] = Corner.at(place) }
  }
}

pub fn release() {
  ended = @drag.take() else return
  if @kept.find(ended.name) is some(index) { reshape(index, ended.shape) }
}

task open_recording {
  restart on session.recording

  bookmarks.clear()
}
