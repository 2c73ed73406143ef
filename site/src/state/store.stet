// Keeps the study in the browser between visits, and the same in every tab, or in a file of hers.
import browser
import page
import storage
import widgets/toasts
import ../rules/saving { Part }
import ../rules/study { Study }
import ../rules/study_file
import ./session

live parts = storage.records<Part>("study", on.outside_change: load())

pub live is_loading = @parts.is_loading

// The id under which the store has the points of the study that's open, if it has them.
var footage_id: Text? = none

task open_page {
  await until not @is_loading
  load()
}

task warn_of_refusal {
  run while @parts.is_unavailable

  warn(
    "The browser wouldn't open your saved work, so changes here aren't saved. Reload to try again."
  )
}

fn load() {
  @footage_id = none
  if @parts.is_unavailable { return }
  if @parts.all.is_empty() and @parts.unreadable.is_empty() { return }
  (id, study) =
    stored() else return warn("The saved work couldn't be read. Your next edit will replace it.")
  @footage_id = id
  session.take_over(study)
}

fn warn(message: Str) { toasts.show(message, kind: :error, duration: 0s) }

fn stored() -> (Text, Study)? {
  :footage(footage) = try @parts.all.get("footage") else return none
  :work(work) = try @parts.all.get(saving.work_key(footage.id)) else return none
  (footage.id, try saving.restore(footage, work))
}

// The two parts are stored together or not at all, since there's no wait between them.
pub fn save(study: Study, has_new_recording: Bool) {
  if has_new_recording { @footage_id = none }

  // The browser may still have work that it wouldn't read, and a save would replace that.
  if @parts.is_unavailable { return }
  id = copy (@footage_id else replace_footage(study))
  @parts.set(saving.work_key(id), :work(saving.work_of(study)))
  @footage_id = id
}

// Returns the new id.
fn replace_footage(study: Study) -> Text {
  for key in @parts.all.keys() + @parts.unreadable {
    if key != "footage" { @parts.remove(key) }
  }

  id = page.uuid()
  @parts.set("footage", :footage(saving.footage_of(study, id)))
  id
}

pub fn download() {
  Files.download(File([study_file.write(session.current)], "study.json"))
}
