// The keyboard's shortcuts. One list gives both the keys and the help, so they can't disagree.
import widgets/shortcuts { Command }
import ../rules/vector { Vector }
import ./camera
import ./carrying
import ./editing
import ./outlining
import ./playback
import ./review
import ./selection
import ./session
import ./shaping

pub type Action =
  | play
  | back
  | forward
  | far_back
  | far_forward
  | next_track
  | previous_track
  | look_up
  | look_left
  | look_down
  | look_right
  | cut
  | swap
  | yes
  | no
  | skip
  | watch
  | undo
  | redo
  | escape
  | help

pub const all: List<Command<Action>> = [
  Command { id: :play, label: "Play or pause", keys: "space" },
  Command { id: :back, label: "Step back", keys: "left" },
  Command { id: :forward, label: "Step forward", keys: "right" },
  Command { id: :far_back, label: "Ten steps back", keys: "shift+left" },
  Command { id: :far_forward, label: "Ten steps forward", keys: "shift+right" },
  Command { id: :next_track, label: "Pick the next track in sight", keys: "down" },
  Command { id: :previous_track, label: "Pick the previous one", keys: "up" },
  Command { id: :look_up, label: "Look up the map", keys: "shift+i" },
  Command { id: :look_left, label: "Look left", keys: "shift+j" },
  Command { id: :look_down, label: "Look down", keys: "shift+k" },
  Command { id: :look_right, label: "Look right", keys: "shift+l" },
  Command { id: :cut, label: "Cut here", keys: "c" },
  Command { id: :swap, label: "Swap tails with the nearest", keys: "s" },
  Command { id: :yes, label: "Take the open proposal", keys: "y" },
  Command { id: :no, label: "Refuse it", keys: "n" },
  Command { id: :watch, label: "Watch it", keys: "w" },
  Command { id: :skip, label: "Open the next proposal", keys: "j" },
  Command { id: :undo, label: "Undo", keys: "mod+z" },
  Command { id: :redo, label: "Redo", keys: "mod+shift+z" },
  Command { id: :escape, label: "Let go", keys: "escape" },
  Command { id: :help, label: "Help", keys: "?" },
]

var listener = shortcuts.Listener()
pub var shows_help = false

pub fn set_help(is_shown: Bool) { @shows_help = is_shown }

pub fn press(event: KeyEvent) {
  action = @listener.press(event, all) else return

  // A key that's held a moment too long mustn't answer proposals that she hasn't seen.
  if event.repeat and action is :yes | :no | :swap | :play { return }
  run(action)
}

fn run(action: Action) {
  match action {
    :play => playback.toggle()
    :back => playback.step(-1)
    :forward => playback.step(1)
    :far_back => playback.step(-10)
    :far_forward => playback.step(10)
    :next_track => pick_in_sight(1)
    :previous_track => pick_in_sight(-1)
    :look_up => camera.look_toward(Vector { y: -1.0 })
    :look_left => camera.look_toward(Vector { x: -1.0 })
    :look_down => camera.look_toward(Vector { y: 1.0 })
    :look_right => camera.look_toward(Vector { x: 1.0 })
    :cut => editing.cut()
    :swap => swap_with_nearest()
    :yes => review.answer(true)
    :no => review.answer(false)
    :skip => review.skip()
    :watch => review.watch()
    :undo => undo()
    :redo => redo()
    :escape => let_go()
    :help => @shows_help = true
  }
}

// While an unsaved outline is showing, these belong to it, and her other work is out of their
// reach.
pub live can_undo = if outlining.draft is none {
  session.history.can_undo()
} else {
  not outlining.corners.is_empty()
}

pub live can_redo = outlining.draft is none and session.history.can_redo()

pub fn undo() {
  if outlining.draft is none { session.undo() } else { outlining.drop_corner() }
}

pub fn redo() {
  if @can_redo { session.redo() }
}

// Goes down or up the lanes, and then the pile, among the tracks that are under way.
fn pick_in_sight(step: Int) {
  in_sight = (session.lanes + session.pile).filter(
    strip => strip.span.first <= playback.frame <= strip.span.last
  )
  if in_sight.is_empty() { return }
  next = match in_sight.find_where(strip => selection.track == strip.track) {
    some(place) => place + step
    none => min(step, 0)
  }

  selection.select(in_sight[next.floor_mod(in_sight.size)].track)
}

fn swap_with_nearest() {
  track = copy (selection.track else return)
  if editing.swap_partners(track).first() is some(nearest) { editing.swap(track, nearest.track) }
}

// Each press of Escape ends one thing, the most recent first.
fn let_go() {
  if carrying.is_held { return carrying.cancel() }
  if shaping.is_dragging { return shaping.cancel() }
  if outlining.draft is not none { return outlining.cancel() }
  if selection.track is not none { return selection.clear() }
  review.close()
}
