import ./helpers { muddled_cross }

fn edited() -> Study {
  var study = Study(muddled_cross().recording.value)
  _ = study.herd.swap_tails(0, 1, 5)
  _ = study.herd.cut(1, 8)
  study.jitter = 0.125
  study
}

test "a study comes back from JSON as it was" {
  study = edited()
  :footage(footage) =
    json.decode<Part>(json.encode(Part.footage(footage_of(study, "1")))) else panic("it's footage")
  :work(work) = json.decode<Part>(json.encode(Part.work(work_of(study)))) else panic("it's work")
  expect restore(footage, work) == study
}

test "work that breaks a rule isn't restored" {
  (footage, work) = (footage_of(edited(), "1"), work_of(edited()))
  plain = Work { ..work, animals: Map(), confirmed: [], forbidden: [] }
  expect restore(footage, plain) is not none
  expect restore(footage, Work { ..plain, tracks: work.tracks[1..].list() }) is none
  expect restore(footage, Work { ..plain, tracks: work.tracks.map(_ => 0) }) is none
  expect restore(footage, Work {
    ..plain,
    tracks: work.tracks.map(track => Int.max_value() - track),
  }) is none

  expect restore(footage, Work { ..plain, confirmed: work.forbidden }) is none
  expect restore(footage, Work { ..plain, forbidden: work.confirmed }) is none
  expect restore(footage, Work {
    ..plain,
    animals: Map.of([9], track => (track, Animal { number: 0, name: "Nobody" })),
  }) is none
}

test "work in which two animals share a name, or one has none, isn't restored" {
  (footage, work) = (footage_of(edited(), "1"), work_of(edited()))
  for (name, is_sound) in [("Kito", true), ("Asha", false), ("", false)] {
    var animals = copy work.animals
    animals[1].name = name
    expect (restore(footage, Work { ..work, animals }) is not none) == is_sound
  }
}
