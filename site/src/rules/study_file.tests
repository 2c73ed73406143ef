import ./helpers { muddled_cross, walk }
import ./herd { Animal, Join }
import ./outline
import ./ring { Ring }
import ./speed { Jitter }
import ./visits { Settings }
import ./waters { Water }

fn edited() -> Study {
  var worked = Study(muddled_cross().recording.value)
  _ = worked.herd.swap_tails(0, 1, 5)
  _ = worked.herd.cut(1, 8)
  study.rename(edit worked.herd, 0, "Zoé, \"the torn ear\"")
  worked
}

test "a study opens as it was written, however an editor has ended its line" {
  for ending in ["\n", "\r\n", ""] {
    file = "{write(edited()).trim()}{ending}"
    expect is_study(file) and read(file) == edited()
  }
}

const first_version = `{"mending_animal_tracks_study":{"footage":{"points":[{"frame":0,"x":0,"y":0,"fragment":"a"},{"frame":2,"x":2000,"y":0,"fragment":"b"},{"frame":3,"x":3000,"y":0,"fragment":"b"}],"rate":1.000,"id":""},"work":{"tracks":[0,0,1],"animals":[[0,{"number":0,"name":"Zoé"}]],"confirmed":[{"from":0,"to":1}],"forbidden":[{"from":1,"to":2}],"water":{"x":0,"y":0,"radius":375},"limits":{"top_speed":3.000,"longest_gap":10.000},"is_sample":false}},"crc32":1253177320}`

test "a file that she downloaded from the first version still opens" {
  opened = read(first_version)
  expect opened.herd.tracks == [0, 0, 1] and opened.herd.animals[0].name == "Zoé"
  expect opened.herd.confirmed == [Join { from: 0, to: 1 }]
  expect opened.herd.forbidden == [Join { from: 1, to: 2 }]
  expect opened.herd.recording.rate == 1 and opened.limits.longest_gap == 10
}

test "a file that's cut off anywhere, or has any byte changed, is refused" (at: u16, byte: u8) {
  whole = write(edited()).trim().bytes.list()
  place = at % whole.size
  expect read(whole[..place].utf8_lossy()) fails Refusal.damaged

  var changed = copy whole
  changed[place] = byte
  if changed != whole { expect read(changed.utf8_lossy()) fails Refusal.damaged }
}

// What's said of a file that has been changed, and then given the right checksum.
fn complaint(change: fn(edit Contents)) -> Refusal? {
  var contents = contents_of(edited())
  change(edit contents)
  _ = read(sealed(json.encode(contents))) catch e { return e }
  none
}

test "a file that breaks a rule is refused, even if its checksum is right" {
  expect complaint(it => it.footage.points[0].x = 7) is none
  expect complaint(it => it.work.tracks[1] = it.work.tracks[0]) == :unsound
  expect complaint(it => it.work.tracks.truncate(19)) == :unsound
  expect complaint(it => it.work.confirmed = copy it.work.forbidden) == :unsound
  expect complaint(it => it.work.forbidden = copy it.work.confirmed) == :unsound
  expect complaint(it => it.work.forbidden.push(Join { from: 0, to: 20 })) == :unsound
  expect complaint(it => it.work.animals[1] = copy it.work.animals[0]) == :unsound
  expect complaint(it => it.footage.points.swap(0, 2)) == :unsound
  expect complaint(it => it.footage.points.clear()) == :unsound
}

test "a file with a limit that she couldn't set is refused" {
  body = json.encode(contents_of(edited()))
  expect read(sealed(body.replace(`"longest_gap":10`, `"longest_gap":86401`))) fails Refusal.damaged
}

test "a file may have as many points and fragments as a table, and no more" {
  for (points, fragments, is_allowed) in [
    (5000, 5000, true), (5001, 5001, false), (200_001, 1, false),
  ] {
    said = complaint(it => {
      it.footage.points = List.filled_by(points, i => walk("{i % fragments}", i, i, 0.0, 0.0)[0])
      it.work = Work {
        ..it.work,
        tracks: List.filled(points, 0),
        animals: Map(),
        confirmed: [],
        forbidden: [],
      }
    })

    expect (said is none) == is_allowed
  }
}

// An earlier version let her give such names, and her copy of that work has to open.
test "a study whose names differ only in case comes back" {
  var older = Study(muddled_cross().recording.value)
  older.herd.set_animal(1, Animal { number: 1, name: "asha" })
  expect read(write(older)) == older
}

test "the ring of an earlier file opens as Water 1" {
  opened = read(first_version)
  expect opened.waters.all
    == [Water { name: "Water 1", shape: :ring(Ring { x: 0, y: 0, radius: 375 }) }]
  expect opened.settings == Settings { longest_break: 0, shortest_visit: 0 }
}

fn outlined(name: Str, lines: Str) -> Water {
  Water { name, shape: :outline(outline.read(lines.replace(" ", "\n"))) }
}

test "a file whose waters break a rule is refused" {
  expect complaint(it => it.work.waters.push(outlined("Pan", "0,0 4,0 4,4"))) is none
  for (name, lines) in [
    ("water 1", "0,0 4,0 4,4"), (" ", "0,0 4,0 4,4"), ("Pan", "0,0 4,0"), ("Pan", "0,0 2,0 4,0"),
    ("Pan", "0,0 4,4 4,0 0,4"),
  ] {
    expect complaint(it => it.work.waters.push(outlined(name, lines))) == :unsound
  }

  for count in [0, 8, 9] {
    many = List.filled_by(count, i => outlined("{i}", "0,0 4,0 4,4"))
    expect (complaint(it => it.work.waters = copy many) is none) == (count == 8)
  }
}

test "a file with a setting that she couldn't give is refused" {
  body = json.encode(contents_of(edited()))
  for setting in ["longest_break", "shortest_visit"] {
    for (seconds, is_allowed) in [("86400", true), ("86400.001", false), ("-0.001", false)] {
      file = sealed(body.replace("\"{setting}\":0.000", "\"{setting}\":{seconds}"))
      if is_allowed {
        expect read(file) != edited()
      } else {
        expect read(file) fails Refusal.damaged
      }
    }
  }
}

test "a file keeps any jitter that she can set, and an earlier one opens with none" (
  jitter: Jitter,
) {
  expect read(write(Study { ..edited(), jitter })).jitter == jitter
  expect read(first_version).jitter == 0
}

test "a file with a jitter that she couldn't set is refused" {
  body = json.encode(contents_of(edited()))
  expect read(sealed(body.replace(`"jitter":0.000`, `"jitter":100`))).jitter == 100
  for meters in ["100.001", "-0.001"] {
    expect read(sealed(body.replace(`"jitter":0.000`, "\"jitter\":{meters}"))) fails Refusal.damaged
  }
}
