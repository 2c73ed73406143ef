// The dialog that takes in a tracker's table, or a study that she downloaded.
import icons { Icon }
import uploads
import widgets/dialog
import ../rules/point { FrameRate }
import ../rules/reading { Reading, Scale }
import ../rules/study { Study }
import ../rules/study_file
import ../rules/thousandths { close_thousandths, to_float }
import ../rules/wording
import ../state/session
import ../state/store

const example = "frame,id,x,y\n0,1,12.40,3.15\n0,2,14.02,3.60\n1,1,12.46,3.19\n1,2,13.95,3.58"

const most_bytes_shown = 50_000

// A file or a long paste isn't shown, since a browser takes seconds to lay out so many lines.
data Chosen { name: Text, text: Text }

type Outcome = waiting | ready(Reading) | restored(Study) | refused(Text)

// These outlast the dialog, so that closing it by accident loses nothing.
var typed = ""
var chosen: Chosen? = none
var file_problem = ""
var rate: F64? = 25.0
var scale: F64? = 1.0

fn attempt() -> Outcome {
  text: Str = if @chosen is some(file) { file.text } else { @typed }
  if text.is_blank() and @chosen is none { return :waiting }
  if study_file.is_study(text) {
    return :restored(study_file.read(text) catch e { return :refused(e.message()) })
  }

  kept_rate = close_thousandths(@rate else 0.0) else return :refused(
    "That rate needs over three decimals. Give times in seconds in place of frames, at 1 frame a second."
  )
  kept_scale = close_thousandths(@scale else 0.0)
    else return :refused("That scale needs over three decimals. Give x and y in meters.")
  frames_a_second =
    FrameRate.of(kept_rate) else return :refused("Give the frames a second, from 0.001 to 1,000.")
  units =
    Scale.of(kept_scale) else return :refused("Give the units in a meter, from 0.001 to 1,000,000.")
  :ready(reading.read(text, frames_a_second, units) catch e { return :refused(e.message) })
}

action choose(files: List<File>) {
  restart if running

  file = files.first() else return
  text = await Files.read_text(file)
  @chosen = text.map(it => Chosen { name: Files.name(file), text: it })
  @file_problem = if text is none {
    "That file isn't UTF-8 text. Save it as CSV, and try again."
  } else {
    ""
  }
}

fn take_long_paste(event: TextEvent) {
  if event.text.size <= most_bytes_shown { return }
  event.prevent_default()

  // It replaces the selection. The rest of the field, such as a line of headings, goes first.
  (from, to) = event.selection else (0, 0)
  kept = "{@typed[..from]}{@typed[to..]}"
  text = if kept.is_blank() { copy event.text } else { "{kept.trim()}\n{event.text}" }
  (@chosen, @file_problem) =
    (Chosen { name: "{text.lines().size.with_commas()} pasted lines", text }, "")
}

// The size of the ground shows at a glance whether the scale is right.
fn describe(found: Reading) -> Text {
  recording = found.recording
  (low, high) = recording.bounds()
  counts = "{recording.points.size.with_noun("point", "points")} in {found.fragments.with_noun("fragment", "fragments")}"
  time = wording.time_of(recording, recording.last_frame() - recording.first_frame())
  ground = "{wording.length(high.x - low.x)} by {wording.length(high.y - low.y)}"
  blanks = if found.blank_rows == 0 {
    ""
  } else {
    " {found.blank_rows.with_noun("row has", "rows have")} no position."
  }

  "{counts}, over {time} and {ground}.{blanks}"
}

fn describe_unchecked(headings: [Text]) -> Text {
  names = headings.map(heading => "“{heading.trim()}”").join(" and ")
  columns = if headings.size == 1 { "column" } else { "columns" }
  "The frame rate wasn't checked against the {columns} {names}. Make sure that it's the recording's rate."
}

fn describe_study(found: Study) -> Text {
  (herd, recording) = (found.herd, found.herd.recording)
  points = recording.points.size.with_noun("point", "points")
  time = wording.time_of(recording, recording.last_frame() - recording.first_frame())
  frames = "{to_float(recording.rate)} {if recording.rate == 1 { "frame" } else { "frames" }}"
  animals = herd.animals.size.with_noun("animal", "animals")
  rulings = (herd.confirmed.size + herd.forbidden.size).with_noun("ruling", "rulings")
  "A study of {points}, over {time} at {frames} a second, with {animals} and {rulings}. It keeps its own rate and scale."
}

pub view PasteDialog(on.close) {
  live outcome = attempt()
  live has_work = not session.current.is_sample or session.current != Study.sample()

  fn open(next: Study) {
    session.commit(next)
    (@typed, @chosen, @file_problem) = ("", none, "")
    on.close()
  }

  fn submit() {
    match @outcome {
      :ready(found) => open(Study(found.recording))
      :restored(found) => open(found)
      :waiting | :refused(_) => {}
    }
  }

  <dialog.Dialog class="paste" aria-label="Paste timed positions" on.close={on.close()}>
    // A study doesn't use the fields, so a mistake in one mustn't hold it up.
    <form novalidate={@outcome is :restored(_)} on.submit={submit()}>
      <h2>"Paste timed positions"</h2>
      <p class="muted">
        "One row for each sighting, under the headings "
        <code>"frame"</code>
        " (or "
        <code>"time"</code>
        ", in seconds), " <code>"id"</code> ", " <code>"x"</code> " and " <code>"y"</code>
        ". They stay in this browser. A study that you downloaded opens here too."
      </p>
      <Source/>
      <div class="fields">
        <label>"Frames a second" <input inputmode="decimal" value={edit @rate}/></label>
        <label>"Units in a meter" <input inputmode="decimal" value={edit @scale}/></label>
      </div>
      <div role="status">
        if @file_problem != "" { <p class="alert danger">{@file_problem}</p> }
        match @outcome {
          :waiting => <p class="muted">"If x and y are in pixels, give the pixels in a meter."</p>
          :ready(found) => {
            <p class="alert success">{describe(found)}</p>
            if not found.unchecked.is_empty() {
              <p class="alert warning">{describe_unchecked(found.unchecked)}</p>
            }
          }
          :restored(found) => <p class="alert success">{describe_study(found)}</p>
          :refused(message) => <p class="alert danger">{message}</p>
        }
      </div>
      if @has_work {
        <div class="keep">
          <p class="muted">
            "This replaces the recording that's open. Undo brings it back, until you reload."
          </p>
          <button type="button" class="small" on.click={store.download()}>
            <Icon name={icons.download}/>"Download the study"
          </button>
        </div>
      }
      <footer>
        <button type="button" class="ghost sample" on.click={open(Study.sample())}>
          "Start the sample afresh"
        </button>
        <button type="button" on.click={on.close()}>"Cancel"</button>
        <button class="primary" disabled={@outcome is :waiting | :refused(_)}>"Open"</button>
      </footer>
    </form>
  </dialog.Dialog>
}

view Source() {
  <uploads.DropZone class="source" on.files={choose(value)}>
    if @chosen is some(file) {
      <p class="row">
        <Icon name={icons.file_text}/>
        <strong>{file.name}</strong>
        <button type="button" class="ghost small" on.click={@chosen = none}>"Remove it"</button>
      </p>
    } else {
      <textarea
        aria-label="Positions"
        placeholder={example}
        wrap="off"
        spellcheck="false"
        autofocus
        value={edit @typed}
        on.input={@file_problem = ""}
        on.paste={take_long_paste(event)}
      ></textarea>
      <uploads.FileButton class="small" multiple={false} on.files={choose(value)}>
        "Choose a file"
      </uploads.FileButton>
    }
  </uploads.DropZone>
}
