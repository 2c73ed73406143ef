import ./helpers { walk }

const pond = Ring { x: 0, y: 0, radius: 5000 }

fn trough() -> Shape { :outline(outline.read("3,-1\n9,-1\n9,1\n3,1")) }
fn names(waters: Waters) -> List<Text> { waters.all.map(water => water.name) }

test "where waters overlap, a sighting is only at the first" {
  waters = Waters(pond).added(trough())
  points = walk("a", 0, 10, 0.0, 0.0, dx: 1.0)
  expect waters.sites_of(points) == [0, 0, 0, 0, 0, 0, 1, 1, 1, 1, none]
  expect waters.moved(1, 0).sites_of(points) == [1, 1, 1, 0, 0, 0, 0, 0, 0, 0, none]
}

test "a study has 1 to 8 waters" {
  var waters = Waters(pond)
  expect waters.removed(0) fails Refusal.none_left
  for _ in 0..7 { waters = waters.added(trough()) }
  expect waters.added(trough()) fails Refusal.too_many
  expect names(waters.removed(1).moved(0, 2).added(trough())).join(",").replace("Water ", "")
    == "3,4,1,5,6,7,8,2"
}

test "waters' names follow the rules for animals' names" {
  waters = Waters(pond).renamed(0, " WATER 1 ").added(trough())
  expect names(waters) == ["WATER 1", "Water 2"]
  expect waters.renamed(1, "\u{a0} ") fails Refusal.blank_name
  expect waters.renamed(1, "water 1") fails Refusal.taken_name
  expect waters.renamed(0, "\u{c9}tang").renamed(1, "e\u{301}tang") fails Refusal.taken_name
}

test "no water is given an outline that has a flaw" {
  line = Shape.outline(outline.read("0,0\n2,0\n4,0"))
  expect Waters(pond).added(line) fails Refusal.flawed(:no_area)
  expect Waters(pond).reshaped(0, line) fails Refusal.flawed(:no_area)
}
