import ./durations { LongestGap }
import ./helpers { herd_of, in_ring, name, spelled, walk }
import ./paths { paths_of }
import ./point { Millimeters }
import ./reading
import ./results { left_in_pile, totals }
import ./ring { Ring }

fn totals_in(herd: Herd, ring: Ring, longest_gap: LongestGap) -> List<Total> {
  totals(herd, paths_of(herd), in_ring(herd, ring, longest_gap), none)
}

fn rows(herd: Herd) -> List<List<Text>> {
  csv.rows(paths_csv(herd, paths_of(herd)).text, ',')[1..].list()
}

test "an animal's gaps are filled along a straight line, and the pile's aren't" {
  var herd = herd_of([
    walk("a", 0, 1, 0.0, 0.0), walk("a", 4, 4, 3.0, -1.0), walk("b", 0, 0, 9.0, 9.0),
    walk("b", 2, 2, 9.0, 9.0),
  ])
  name(edit herd, 0, "Asha")
  expect rows(herd).map(row => row.join(" ")) == [
    "Asha 0 0 0 0 seen a",
    "Asha 1 1 0 0 seen a",
    "Asha 2 2 1 -0.333 filled ",
    "Asha 3 3 2 -0.667 filled ",
    "Asha 4 4 3 -1 seen a",
    " 0 0 9 9 seen b",
    " 2 2 9 9 seen b",
  ]
}

test "a very long gap is left empty" {
  var herd = herd_of([
    walk("a", 0, 3, 0.0, 0.0), walk("a", 1003, 1003, 0.0, 0.0), walk("a", 2004, 2004, 0.0, 0.0),
  ])
  name(edit herd, 0, "Asha")
  expect rows(herd).count(row => row[5] == "filled") == 999
}

fn filled_frames(seen: [Int]) -> List<Text> {
  herd = mended(seen.map(frame => "{frame},a,0,0").join("\n"), [])
  rows(herd).filter(row => row[5] == "filled").map(row => row[1])
}

test "a gap of up to 1,000 sightings is filled, however many frames that is" {
  expect filled_frames([0, 5, 10, 2010, 2015]) == List.filled_by(399, i => "{15 + 5 * i}")
  for stride in [1, 2, 5, 30] {
    for (sightings, filled) in [(1000, 999), (1001, 0)] {
      expect filled_frames([0, 1, 2, 2 + sightings].map(step => step * stride)).size == filled
    }
  }
}

test "ten sightings a second, numbered at 25 frames a second, have no gaps" {
  rows_pasted = List.filled_by(20, i => "{(2.5 * F64(i)).round()},a,0,0").join("\n")
  herd = study.Study(reading.read("frame,id,x,y\n{rows_pasted}", 25, 1).recording).herd
  expect rows(herd).all(row => row[5] == "seen")
  expect totals_in(herd, Ring { x: 0, y: 0, radius: 1 }, 10)[0].unseen == 0.0
}

test "times are in seconds, and not in frames" {
  table = "10,a,0,0\n11,a,0,0\n12,a,0,0\n15,a,0,0\n16,a,9,0"
  herd = study.Study(reading.read(table, 4, 1).recording).herd
  hole = Ring { x: 0, y: 0, radius: 1000 }
  expect times_csv(totals_in(herd, hole, 10)).lines()[1] == "Asha,1.25,0.5,1.5,0,1,0"
  expect rows(herd).map(row => row[2]) == ["2.5", "2.75", "3", "3.25", "3.5", "3.75", "4"]

  var loose = copy herd
  loose.send_to_pile(0)
  expect left_in_pile(loose, paths_of(loose), in_ring(loose, hole, 10), none) == 1.25
}

type Few = Int where 0 <= it <= 7
type Edit = cut(Few, Few) | swap(Few, Few, Few) | join(Few, Few) | lane(Few) | pile(Few)

fn apply(edit herd: Herd, edits: [Edit]) {
  for step in edits {
    match step {
      :cut(track, frame) => _ = herd.cut(track, frame)
      :swap(a, b, frame) => _ = herd.swap_tails(a, b, frame)
      :join(a, b) => _ = herd.join(a, b)
      :lane(track) => study.add_animal(edit herd, track)
      :pile(track) => herd.send_to_pile(track)
    }
  }
}

test "after any edits, the file has each point once, and no animal twice in a frame" (
  seen: List<(Few, Few)>,
  edits: List<Edit>,
) {
  if seen.is_empty() { return }
  var herd =
    herd_of(List.filled_by(seen.size, i => walk("f{seen[i].0}", seen[i].1, seen[i].1, F64(i), 0.0)))
  apply(edit herd, edits)
  all = rows(herd)
  expect all.filter(row => row[5] == "seen").map(row => row[3].to_int() else -1).sorted()
    == List.filled_by(seen.size, i => i)
  sightings = all.filter(row => row[0] != "").map(row => (row[0], row[1]))
  expect Set.of(sightings).size == sightings.size
}

// Reads a table at four frames a second, and edits it.
fn mended(table: Str, edits: [Edit]) -> Herd {
  var herd = study.Study(reading.read("frame,id,x,y\n{table}", 4, 1000).recording).herd
  apply(edit herd, edits)
  herd
}

fn number(cell: Str) -> F64 { cell.to_float() else panic("{cell} isn't a number") }

test "each point is written where it was seen, to the millimeter, under its animal's name" (
  seen: List<(Few, Few, Millimeters, Millimeters)>,
  edits: List<Edit>,
) {
  if seen.is_empty() { return }
  herd = mended(seen.map(((frame, id, x, y)) => "{frame},f{id},{x},{y}").join("\n"), edits)
  written = rows(herd).filter(row => row[5] == "seen")
  expect written
      .map(row => (number(row[1]), row[6], number(row[3]), number(row[4])))
      .map(it => "{it}")
      .sorted()
    == seen
      .map(((frame, id, x, y)) => (F64(frame), "f{id}", F64(x) / 1000.0, F64(y) / 1000.0))
      .map(it => "{it}")
      .sorted()
  for track, animal in herd.animals {
    own = written.filter(row => row[0] == animal.name).map(row => "{row[6]}{row[1]}")
    expect own.join(" ") == spelled(herd, track)
  }
}

// This is the check that a reader of her paper could make. The ring is 4 m round (0, 0).
test "the times that she downloads can be worked out from the paths that she downloads" (
  seen: List<(Few, Few, Few)>,
  edits: List<Edit>,
  fifths: Few,
) {
  if seen.is_empty() { return }
  herd = mended(seen.map(((frame, id, x)) => "{frame},f{id % 3},{1000 * x},0").join("\n"), edits)
  hole = Ring { x: 0, y: 0, radius: 4000 }
  longest_gap = LongestGap.units(200 * (fifths + 1))
  longest_step = max(F64(fifths + 1) / 5.0, 1.5 * F64(herd.recording.stride) / 4.0)
  times = csv.rows(times_csv(totals_in(herd, hole, longest_gap)), ',')[1..].list()
  sightings = rows(herd).filter(row => row[5] == "seen" and row[0] != "")
  expect Set.of(times.map(row => row[0])) == Set.of(sightings.map(row => row[0]))
  for total in times {
    own = sightings.filter(row => row[0] == total[0])
    var seconds = 0.0, left_out = 0.0
    for i in 1..own.size {
      if number(own[i - 1][3]) <= 4.0 and number(own[i][3]) <= 4.0 {
        step = number(own[i][2]) - number(own[i - 1][2])
        if step <= longest_step { seconds += step } else { left_out += step }
      }
    }

    expect number(total[1]) == seconds and number(total[4]) == left_out
    expect number(total[3]) == number(own[own.size - 1][2]) - number(own[0][2])
  }
}

test "a tracker that reports every fifth frame has gaps only where it missed a report" {
  table = [0, 5, 10, 25, 30].map(frame => "{frame},a,{frame},0").join("\n")
  herd = mended(table, [])
  expect rows(herd).map(row => "{row[1]} {row[3]} {row[5]}") == [
    "0 0 seen", "5 0.005 seen", "10 0.01 seen", "15 0.015 filled", "20 0.02 filled",
    "25 0.025 seen", "30 0.03 seen",
  ]
  hole = Ring { x: 0, y: 0, radius: 1000 }
  expect times_csv(totals_in(herd, hole, 10)).lines()[1] == "Asha,7.5,2.5,7.5,0,1,0"
}

test "filled rows don't become sightings when she pastes her paths back in" {
  herd = mended("0,a,0,0\n1,a,0,0\n2,a,0,0\n8,a,6000,0", [])
  again = reading.read(paths_csv(herd, paths_of(herd)).text, 4, 1)
  expect again.recording.points.map(point => point.frame) == [0, 1, 2, 8] and again.blank_rows == 5
}

test "after any edits, the paths read back as just the points that were observed" (
  seen: List<(Few, Few, Millimeters)>,
  edits: List<Edit>,
) {
  if seen.is_empty() { return }
  herd = mended(seen.map(((frame, id, x)) => "{frame},f{id},{x},0").join("\n"), edits)
  again = reading.read(paths_csv(herd, paths_of(herd)).text, 4, 1).recording
  expect again.points.map(point => (Int(point.frame), Int(point.x))).sorted()
    == seen.map(((frame, _, x)) => (Int(frame), Int(x))).sorted()
}

test "two animals that are reported in turn are never unseen" {
  herd = mended("0,a,0,0\n1,b,0,0\n10,a,0,0\n11,b,0,0\n20,a,0,0\n21,b,0,0", [])
  hole = Ring { x: 0, y: 0, radius: 1000 }
  expect times_csv(totals_in(herd, hole, 10)).lines()[1] == "Asha,5,0,5,0,1,0"
}

test "just the reports that were missed are unseen, whenever each animal's turn comes" (
  turns: List<Few>,
  skipped: Few,
  missed: Few,
) {
  if turns.is_empty() { return }
  period = skipped + 1
  var table = ""
  for animal, turn in turns {
    for report in [0, 1, 2, 3 + missed] { table.add("{turn + report * period},f{animal},0,0\n") }
  }

  herd = mended(table, [])
  for total in totals_in(herd, Ring { x: 0, y: 0, radius: 1000 }, 60) {
    expect total.unseen == F64(missed * period) / 4.0
  }

  expect rows(herd).count(row => row[5] == "filled") == missed * herd.animals.size
}

test "a visit's times are in seconds, and its names are written as in the other files" {
  var herd = mended("10,a,0,0\n11,a,0,0\n12,a,0,0\n15,a,0,0\n16,a,9000,0", [])
  study.rename(edit herd, 0, "=1+1")
  ring = Ring { x: 0, y: 0, radius: 1000 }
  waters = Waters(ring).renamed(0, "=1+1")
  name_cell = rows(herd)[0][0]
  expect csv.rows(visits_csv(herd, paths_of(herd), in_ring(herd, ring, 10), waters), ',')[1]
    == [name_cell, name_cell, "2.5", "3.75", "1.25", "0.5", "yes"]
}

test "a file begins with a byte-order mark just if it has a character outside ASCII" (
  animal: Text,
  fragment: Text,
) {
  var herd = herd_of([walk(fragment, 0, 0, 0.0, 0.0)])
  name(edit herd, 0, "A{animal}")
  times = times_csv(totals_in(herd, Ring { x: 0, y: 0, radius: 1 }, 10))
  for (file, words) in [
    (times, animal),
    (paths_csv(herd, paths_of(herd)).text, animal + fragment),
  ] {
    expect file.starts_with(if words.bytes.is_ascii() { "animal," } else { "\u{feff}animal," })
  }
}

// The limit is drawn too, so that it's within a few rows of the filled file's length.
test "gaps are all filled if that keeps the file within its limit, and otherwise none is" (
  steps: List<(Few, Few)>,
  skipped: Few,
  edits: List<Edit>,
  spare: Few,
) {
  var table = "0,f0,0,0\n", frame = 0
  for (id, step) in steps {
    // Some steps aren't a whole number of strides, and some are too long to fill.
    frame += if step == 7 { 9000 } else { max(1, step * step) * (skipped + 1) + step % 2 }
    table.add("{frame},f{id % 3},{frame},0\n")
  }

  herd = mended(table, edits)
  all = rows(herd)
  seen = all.filter(row => row[5] == "seen")
  most_rows = max(seen.size, all.size + spare - 3)
  file = paths_csv(herd, paths_of(herd), most_rows: most_rows)
  written = csv.rows(file.text, ',')[1..].list()
  expect written.size <= most_rows and seen.size == steps.size + 1
  expect written == if all.size <= most_rows { all } else { seen }
  expect file.is_left_unfilled == (written != all)
}
