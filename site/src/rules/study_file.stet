// A whole study as one file, which she can download and open again.
import crc
import json { Json }
import ./capacity
import ./saving { Footage, Work }
import ./study { Study }

data Contents { footage: Footage, work: Work }
Contents is Json { is_saved = true }

const marker = `"mending_animal_tracks_study"`

// The file is JSON. It ends with a checksum, since a damaged digit would seldom break a rule.
fn sealed(body: Str) -> Text { "\{{marker}:{body},\"crc32\":{crc.crc32(0, body)}\}\n" }

fn unsealed(file: Str) -> Str? {
  body = (try file.strip_prefix("\{{marker}:")).cut_last(',').0
  if sealed(body).trim() == file.trim() { body } else { none }
}

fn contents_of(study: Study) -> Contents {
  Contents { footage: saving.footage_of(study, ""), work: saving.work_of(study) }
}

pub fn write(study: Study) -> Text { sealed(json.encode(contents_of(study))) }

// Whether some text is a study file, whole or not, rather than a table.
pub fn is_study(text: Str) -> Bool { text.first_bytes(100).contains(marker) }

pub type Refusal = damaged | unsound

pub table Refusal.message(self) -> Str {
  :damaged => "This study file is damaged, or has been changed since it was downloaded."
  :unsound => "This study file breaks a rule of the page, such as that no animal is in two places."
}

pub fn read(file: Str) -> Study fails Refusal {
  // The study is just what the file says. Its herd's own claims are the rules that no file can
  // break.
  claim every contents: Contents {
    if succeeds and unsealed(file) is some(body) and json.means(body, contents) {
      saving.is_made_of(result, contents.footage, contents.work)
    }
  }

  body = unsealed(file) else fail Refusal.damaged
  contents = json.try_decode<Contents>(body) else fail Refusal.damaged
  if not capacity.is_small_enough(contents.footage.points) { fail Refusal.unsound }
  saving.restore(contents.footage, contents.work) else fail Refusal.unsound
}

proof fn unseals(body: Str) {
  claim if sealed(body) returns file { unsealed(file) == body }
}

// Whatever study she downloads, it opens, and with all that she had done.
pub proof fn opens_as_written(study: Study) {
  require capacity.is_small_enough(study.herd.recording.points)
  claim if write(study) returns file and read(file) fails _ { false }
  claim if write(study) returns file and read(file) returns back {
    saving.is_same_work(back, study)
  }

  maps_go_by_entries()
  unseals(json.encode(contents_of(study)))
  saving.comes_back(study, "")
  contents = contents_of(study)
  prove json.means(json.encode(contents), contents)
  prove if write(study) returns file { unsealed(file) is some(body) and json.means(body, contents) }
  prove if write(study) returns file and read(file) returns back {
    saving.is_made_of(back, contents.footage, contents.work)
  }
}
