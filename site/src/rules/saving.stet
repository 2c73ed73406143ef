// A study as it's kept in the browser. The points are large and never change, so they're saved
// apart from the work, which is saved at each edit.
import json { Json }
import ./herd { Animal, Herd, Join }
import ./proposals { Limits }
import ./recording { FrameRate, Point, Recording }
import ./study { Study }
import ./water { WaterHole }

pub data Footage { points: List<Point>, rate: FrameRate }

pub data Work {
  tracks: List<Int>,
  animals: Map<Int, Animal>,
  confirmed: List<Join>,
  forbidden: List<Join>,
  water: WaterHole,
  limits: Limits,
  is_sample: Bool,
}

pub type Part = footage(Footage) | work(Work)
pub Part is Json

pub fn footage_of(study: Study) -> Footage {
  Footage { points: study.herd.recording.points, rate: study.herd.recording.rate }
}

pub fn work_of(study: Study) -> Work {
  herd = study.herd
  Work {
    tracks: herd.tracks,
    animals: herd.animals,
    confirmed: herd.confirmed,
    forbidden: herd.forbidden,
    water: study.water,
    limits: study.limits,
    is_sample: study.is_sample,
  }
}

// This is none if what was saved breaks a rule, as it might if it was damaged.
pub fn restore(footage: Footage, work: Work) -> Study? {
  recording = Frozen.of(try Recording.of(footage.points, footage.rate))
  herd = try Herd.restore(recording, work.tracks, work.animals, work.confirmed, work.forbidden)
  Study { herd, water: work.water, limits: work.limits, is_sample: work.is_sample }
}
