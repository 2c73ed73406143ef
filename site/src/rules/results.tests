import ./helpers { herd_of, name, walk }
import ./paths { paths_of }
import ./reading

fn rows(herd: Herd) -> List<List<Text>> {
  csv.rows(paths_csv(herd, paths_of(herd)), ',')[1..].list()
}

test "an animal's gaps are filled along a straight line, and the pile's aren't" {
  var herd = herd_of([
    walk("a", 0, 1, 0.0, 0.0), walk("a", 4, 4, 3.0, -1.0), walk("b", 0, 0, 9.0, 9.0),
    walk("b", 2, 2, 9.0, 9.0),
  ])
  name(edit herd, 0, "Asha")
  expect rows(herd).map(row => row.join(" ")) == [
    "Asha 0 0 0 0 seen a",
    "Asha 1 1 0 0 seen a",
    "Asha 2 2 1 -0.333 filled ",
    "Asha 3 3 2 -0.667 filled ",
    "Asha 4 4 3 -1 seen a",
    " 0 0 9 9 seen b",
    " 2 2 9 9 seen b",
  ]
}

test "a very long gap is left empty" {
  var herd = herd_of([
    walk("a", 0, 3, 0.0, 0.0), walk("a", 1003, 1003, 0.0, 0.0), walk("a", 2004, 2004, 0.0, 0.0),
  ])
  name(edit herd, 0, "Asha")
  expect rows(herd).count(row => row[5] == "filled") == 999
}

test "ten sightings a second, read at 25 frames a second, have no gaps" {
  rows_pasted = List.filled_by(20, i => "{F64(i) / 10.0},a,0,0").join("\n")
  herd = study.Study(reading.read("time,id,x,y\n{rows_pasted}", 25, 1).recording).herd
  expect rows(herd).all(row => row[5] == "seen")
  expect totals(herd, paths_of(herd), WaterHole { x: 0, y: 0, radius: 1 })[0].unseen == 0.0
}

test "times are in seconds, and not in frames" {
  table = "10,a,0,0\n11,a,0,0\n12,a,0,0\n15,a,0,0\n16,a,9,0"
  herd = study.Study(reading.read(table, 4, 1).recording).herd
  hole = WaterHole { x: 0, y: 0, radius: 1000 }
  expect water_csv(totals(herd, paths_of(herd), hole)).lines()[1] == "Asha,1.25,0.5,1.5"
  expect rows(herd).map(row => row[2]) == ["2.5", "2.75", "3", "3.25", "3.5", "3.75", "4"]

  var loose = copy herd
  loose.send_to_pile(0)
  expect left_in_pile(loose, paths_of(loose), hole) == 1.25
}

type Few = Int where 0 <= it <= 7
type Edit = cut(Few, Few) | swap(Few, Few, Few) | join(Few, Few) | lane(Few) | pile(Few)

test "after any edits, the file has each point once, and no animal twice in a frame" (
  seen: List<(Few, Few)>,
  edits: List<Edit>,
) {
  if seen.is_empty() { return }
  var herd =
    herd_of(List.filled_by(seen.size, i => walk("f{seen[i].0}", seen[i].1, seen[i].1, F64(i), 0.0)))
  for step in edits {
    match step {
      :cut(track, frame) => _ = herd.cut(track, frame)
      :swap(a, b, frame) => _ = herd.swap_tails(a, b, frame)
      :join(a, b) => _ = herd.join(a, b)
      :lane(track) => study.add_animal(edit herd, track)
      :pile(track) => herd.send_to_pile(track)
    }
  }

  all = rows(herd)
  expect all.filter(row => row[5] == "seen").map(row => row[3].to_int() else -1).sorted()
    == List.filled_by(seen.size, i => i)
  sightings = all.filter(row => row[0] != "").map(row => (row[0], row[1]))
  expect Set.of(sightings).size == sightings.size
}
