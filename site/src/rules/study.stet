// All the work on one recording. It's one value, so it's undone and saved as a whole.
import unicode
import ./herd { Animal, Herd, Track }
import ./paths { paths_of }
import ./proposals { Limits }
import ./recording { Recording }
import ./ring { Ring }
import ./sample
import ./speed { Jitter }
import ./thousandths { Thousandths }
import ./visits { Settings }
import ./waters { Waters }

// The jitter isn't among the limits, since proposals get no allowance for it. Only the sample has
// scenery to draw.
pub data Study {
  herd: Herd,
  waters: Waters,
  limits: Limits,
  jitter: Jitter = 0,
  settings: Settings = Settings {},
  is_sample: Bool = false,
}

pub fn Study.new(take recording: Recording) -> Study {
  claim result.herd.recording.value == old recording
  claim result.jitter == 0

  (ring, limits) = (Ring.guess(recording), first_limits(recording))
  var herd = Herd(Frozen.of(recording))
  for track in first_animals(herd) { add_animal(edit herd, track) }
  Study { herd, waters: Waters(ring), limits }
}

pub fn Study.sample() -> Study {
  ring = Ring.around(sample.pond.center, sample.pond.radius + 1.4)
  Study { ..Study(sample.film().recording), waters: Waters(ring), is_sample: true }
}

// These are only a start, since she knows her animals.
fn first_limits(recording: Recording) -> Limits {
  speed = round_up(3 * min(recording.pace.brisk, 300_000))
  gap = (10_000.0 * recording.seconds(recording.beat())).to_int_clamped(1, 80_000_000)
  Limits {
    top_speed: Thousandths.units(speed),
    longest_gap: Thousandths.units(round_up(gap - gap / 100)),
  }
}

// Rounds up to one significant digit.
fn round_up(number: Int) -> Int {
  unit = 10.pow("{number}".size - 1)
  number.ceil_div(unit) * unit
}

// Tracks that are seen together are different animals, so a crowded frame gives the first lanes.
// The most crowded of all are passed over, since they tend to have a bird or a shadow in them, and
// so are frames that have a very short track.
fn first_animals(herd: Herd) -> List<Track> {
  lengths = Map.of(paths_of(herd).values(), path => (herd.tracks[path[0]], path.size))
  ids = List.filled_by(herd.tracks.size, id => id)
  frames = ids.chunks_by(id => herd.point(id).frame)
  crowd = frames.map(frame => frame.size).sorted()[frames.size * 19 / 20]
  best = frames
      .filter(frame => frame.size == crowd)
      .max_by(frame => frame.map(id => lengths[herd.tracks[id]]).min() else 0)
    else panic("some frame has that many points")
  best.map(id => herd.tracks[id])
}

const names: List<Text> = [
  "Asha", "Bahati", "Chiku", "Dalila", "Enzi", "Faraji", "Gimbi", "Hodari", "Imara", "Jabari",
  "Kito", "Lulu", "Moyo", "Neema", "Onyo", "Pili",
]

// Gives a track from the pile a lane, with the first number and name that aren't in use.
pub fn add_animal(edit herd: Herd, track: Track) {
  claim if herd.tracks.has(track) { herd.is_animal(track) }
  claim differs_only_in_lane(old herd, herd, track)

  if herd.is_animal(track) { return }
  numbers = Set.of(herd.animals.map((_, animal) => animal.number))
  var number: u32 = 0
  while numbers.has(number) or has_name(herd, name_for(number)) { number += 1 }

  herd.set_animal(track, Animal { number, name: name_for(number) })
}

fn has_name(herd: Herd, ascii_name: Str) -> Bool {
  herd.animals.any((_, animal) => animal.name.equals_no_case_ascii(ascii_name))
}

spec fn differs_only_in_lane(before: Herd, after: Herd, track: Track) -> Bool {
  identical(after.recording, before.recording)
    and after.tracks == before.tracks
    and after.confirmed == before.confirmed
    and after.forbidden == before.forbidden
    and every other: Track {
      other == track or after.animals.get(other) == before.animals.get(other)
    }
}

fn name_for(number: u32) -> Text { names.get(number) else "Animal {number + 1}" }

pub type NameRefusal = blank | taken

// Names have to differ, since the exported paths are told apart by them.
pub fn rename(edit herd: Herd, track: Track, typed: Str) fails NameRefusal {
  claim differs_only_in_lane(old herd, herd, track)
  claim if fails { identical(herd, old herd) }
  claim if succeeds and (old herd).animals.get(track) is some(animal) {
    herd.animals.get(track) is some(named)
      and named.number == animal.number
      and named.name == unicode.trim(typed)
  }

  number = herd.animals.get(track)?.number else return
  name = unicode.trim(typed)
  if name.is_empty() { fail NameRefusal.blank }
  key = unicode.name_key(name)
  if herd.animals.any((other, animal) => other != track and unicode.name_key(animal.name) == key) {
    fail NameRefusal.taken
  }

  herd.set_animal(track, Animal { number, name })
}

// The animals' tracks, in the order of their lanes.
pub fn lanes(herd: Herd) -> List<Track> {
  claim is_permutation(result, herd.animals.keys())

  herd.animals.keys().sorted_by(track => herd.animals[track].number)
}

// A good frame to open at, since as many animals as may be are in sight.
pub fn Study.opening_frame(self) -> Int {
  var first = Int(@herd.recording.first_frame()), last = Int(@herd.recording.last_frame())
  for track, path in paths_of(@herd) {
    if not @herd.is_animal(track) { continue }
    span = @herd.recording.span_of(path)
    (first, last) = (max(first, span.first), min(last, span.last))
  }

  (first + last) / 2
}
