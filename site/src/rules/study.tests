import ./helpers { herd_of, walk }
import ./point { FrameRate, Point }

fn lane_names(herd: Herd) -> List<Text> { lanes(herd).map(track => herd.animals[track].name) }

test "the sample opens with a lane for each zebra" {
  study = Study.sample()
  expect lane_names(study.herd) == names[..8]
  expect study.limits == Limits { top_speed: 5, longest_gap: 10 }
}

test "a passing bird doesn't get a lane" {
  herd =
    herd_of([walk("bird", 0, 1, 5.0, 5.0), walk("a", 0, 99, 0.0, 0.0), walk("b", 0, 99, 0.0, 1.0)])
  expect lanes(Study(herd.recording.value).herd) == [1, 2]
}

test "any recording makes a study with a lane" (points: List<Point>, rate: FrameRate) {
  study = Study(Recording.of(points, rate) else return)
  expect not study.herd.animals.is_empty()
}

test "names are never blank, and never shared" {
  var herd = herd_of([walk("a", 0, 1, 0.0, 0.0), walk("b", 0, 1, 0.0, 1.0)])
  add_animal(edit herd, 0)
  rename(edit herd, 0, " Bahati ")
  add_animal(edit herd, 1)
  expect lane_names(herd) == ["Bahati", "Chiku"]
  expect rename(edit herd, 1, "Bahati") fails NameRefusal.taken
  expect rename(edit herd, 1, " ") fails NameRefusal.blank
}

test "names that differ only in case, or in how an accent was typed, are the same name" {
  var herd = herd_of([walk("a", 0, 1, 0.0, 0.0), walk("b", 0, 1, 0.0, 1.0)])
  add_animal(edit herd, 0)
  rename(edit herd, 0, "bahati")
  add_animal(edit herd, 1)
  expect lane_names(herd) == ["bahati", "Chiku"]
  expect rename(edit herd, 1, "BAHATI") fails NameRefusal.taken
  rename(edit herd, 0, "Zo\u{e9}")
  expect rename(edit herd, 1, "Zoe\u{301}") fails NameRefusal.taken
}

test "a frame with as many tracks as a table may have gives each a lane" {
  herd = herd_of(List.filled_by(5000, i => walk("{i}", 0, 0, F64(i), 0.0)))
  expect lane_names(Study(herd.recording.value).herd)[4999] == "Animal 5000"
}
