// A study as it's kept in the browser. The points are large and never change, so they're saved
// apart from the work, which is saved at each edit.
import json { Json }
import ./herd { Animal, Herd, Join }
import ./point { FrameRate, Point }
import ./proposals { Limits }
import ./recording { Recording }
import ./ring { Ring }
import ./speed { Jitter }
import ./study { Study }
import ./visits { Settings }
import ./waters { Water, Waters, first_water, keeps_the_rules }

// `id` is new each time that points are saved. Those that an earlier version saved have none.
pub data Footage { points: List<Point>, rate: FrameRate, id: Text = "" }

// Work is kept under its points' id, so a tab that hasn't yet heard of a new recording can't put
// its own work on that.
pub fn work_key(footage_id: Str) -> Text { "work{footage_id}" }

pub data Work {
  tracks: List<Int>,
  animals: Map<Int, Animal>,
  confirmed: List<Join>,
  forbidden: List<Join>,
  water: Ring? = none,  // Earlier work has this, and no list of waters.
  waters: List<Water> = [],
  limits: Limits,
  jitter: Jitter = 0,
  settings: Settings = Settings {},
  is_sample: Bool,
}

pub type Part = footage(Footage) | work(Work)
pub Part is Json

pub fn footage_of(study: Study, id: Str) -> Footage {
  Footage { points: study.herd.recording.points, rate: study.herd.recording.rate, id }
}

pub fn work_of(study: Study) -> Work {
  herd = study.herd
  Work {
    tracks: herd.tracks,
    animals: herd.animals,
    confirmed: herd.confirmed,
    forbidden: herd.forbidden,
    waters: study.waters.all,
    limits: study.limits,
    jitter: study.jitter,
    settings: study.settings,
    is_sample: study.is_sample,
  }
}

// This is none if what was saved breaks a rule, as it might if it was damaged.
pub fn restore(footage: Footage, work: Work) -> Study? {
  // Nothing is mended or rearranged, so each point is on the track that was saved for it.
  claim if result is some(study) { is_made_of(study, footage, work) }

  recording = Frozen.of(try Recording.of(footage.points, footage.rate))

  // Points that were out of order have been sorted, and no longer line up with their tracks.
  if recording.points != footage.points { return none }
  herd = try Herd.restore(recording, work.tracks, work.animals, work.confirmed, work.forbidden)
  waters = try waters_of(work)
  Study {
    herd,
    waters,
    limits: work.limits,
    jitter: work.jitter,
    settings: work.settings,
    is_sample: work.is_sample,
  }
}

fn waters_of(work: Work) -> Waters? {
  claim if result is some(waters) { has_waters_of(waters.all, work) }
  claim if work.water is none and keeps_the_rules(work.waters) { result is not none }

  var all = copy work.waters
  if work.water is some(ring) { all.insert(0, first_water(ring)) }
  Waters.of(all) catch _ { none }
}

pub spec fn is_made_of(study: Study, footage: Footage, work: Work) -> Bool {
  study.herd.recording.points == footage.points
    and study.herd.recording.rate == footage.rate
    and study.herd.tracks == work.tracks
    and study.herd.animals == work.animals
    and study.herd.confirmed == work.confirmed
    and study.herd.forbidden == work.forbidden
    and has_waters_of(study.waters.all, work)
    and study.settings == work.settings
    and study.limits == work.limits
    and study.jitter == work.jitter
    and study.is_sample == work.is_sample
}

spec fn has_waters_of(waters: [Water], work: Work) -> Bool {
  ring = work.water else return waters == work.waters
  waters.size > 0
    and waters[0].name == "Water 1"
    and waters[0].shape == :ring(ring)
    and waters[1..] == work.waters
}

// Whatever study is saved, it's restored, and with all that she had done.
pub proof fn comes_back(study: Study, id: Str) {
  claim if restore(footage_of(study, id), work_of(study)) returns restored {
    restored is some(back) and is_same_work(back, study)
  }
}

// This leaves out the pace, which is worked out afresh, and the number for the next cut's track.
pub spec fn is_same_work(a: Study, b: Study) -> Bool {
  a.herd.recording.points == b.herd.recording.points
    and a.herd.recording.rate == b.herd.recording.rate
    and a.herd.recording.stride == b.herd.recording.stride
    and a.herd.tracks == b.herd.tracks
    and a.herd.animals == b.herd.animals
    and a.herd.confirmed == b.herd.confirmed
    and a.herd.forbidden == b.herd.forbidden
    and Study { ..a, herd: b.herd } == b
}

pub proof fn reads_back(part: Part) { claim json.try_decode<Part>(json.encode(part)) == part }
