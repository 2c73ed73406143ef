// Keeps the study in the browser between visits, and the same in every tab.
import storage
import widgets/toasts
import ../rules/saving { Part }
import ../rules/study { Study }
import ./session

live parts = storage.records<Part>("study", on.outside_change: load())

pub live is_loading = @parts.is_loading

// Whether the store has the points of the study that's open.
var has_footage = false

task open_page {
  await until not @is_loading
  load()
}

fn load() {
  @has_footage = false
  if @parts.is_unavailable {
    return warn(
      "The browser wouldn't open your saved work, so changes here aren't saved. Reload to try again."
    )
  }

  if @parts.all.is_empty() and @parts.unreadable.is_empty() { return }
  study =
    stored() else return warn("The saved work couldn't be read. Your next edit will replace it.")
  @has_footage = true
  session.take_over(study)
}

fn warn(message: Str) { toasts.show(message, kind: :error, duration: 0s) }

fn stored() -> Study? {
  :footage(footage) = try @parts.all.get("footage") else return none
  :work(work) = try @parts.all.get("work") else return none
  saving.restore(footage, work)
}

// The two parts are stored together or not at all, since there's no wait between them.
pub fn save(study: Study, has_new_recording: Bool) {
  // The browser may still have work that it wouldn't read, and a save would replace that.
  if @parts.is_unavailable { return }
  if has_new_recording or not @has_footage or @parts.has_failed {
    @parts.set("footage", :footage(saving.footage_of(study)))
  }

  @parts.set("work", :work(saving.work_of(study)))
  @has_footage = true
}
