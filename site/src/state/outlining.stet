// An outline that she's clicking out or typing. It changes nothing until she saves it.
import ../rules/outline { Corner }
import ../rules/vector { Vector }
import ../rules/wording
import ./bookmarks
import ./review
import ./session
import ./shaping

// A click on the map only adds a line.
pub data Draft { lines: Text = "", problem: Text = "" }

var begun: Draft? = none

// It waits for her while she looks at another panel.
pub live draft: Draft? = if review.panel == :waters { @begun } else { none }
pub live corners: List<Corner> = outline.read(@draft?.lines else "") catch _ { [] }

pub fn begin_new() {
  @begun = Draft {}
  bookmarks.outline(none)
}

pub fn begin_picked() {
  lines = if shaping.picked.shape is :outline(corners) { outline.write(corners) } else { "" }
  @begun = Draft { lines }
  bookmarks.outline(shaping.picked.name)
}

pub fn cancel() { @begun = none }

pub fn set_lines(lines: Str) {
  if @begun is not none { @begun = Draft { lines } }
}

pub fn add_corner(place: Vector) {
  lines = (@draft else return).lines.trim()
  set_lines("{lines}{if lines.is_empty() { "" } else { "\n" }}{outline.write([Corner.at(place)])}")
}

pub fn drop_corner() {
  if not @corners.is_empty() { set_lines(outline.write(@corners[..@corners.size - 1])) }
}

pub fn save() {
  saved = copy (@draft else return)
  typed = outline.read(saved.lines) catch e {
    return refuse("Line {e.number} has to be x,y in meters, and within 10,000 km of zero.")
  }

  shaping.set_outline(outline.without_repeat(typed)) catch e { return refuse(wording.refusal(e)) }

  cancel()
}

fn refuse(problem: Str) {
  if edit @begun is some(draft) { draft.problem = problem }
}

task open_recording {
  restart on session.recording

  cancel()
}
