// A study's waters, in her order, and which of them each sighting is at.
import unicode
import ./outline { Corner, Flaw }
import ./recording { Point }
import ./water { Ring }

pub const most_waters = 8

pub type Shape = ring(Ring) | outline(List<Corner>)

pub fn Shape.contains(self, point: Point) -> Bool {
  match self {
    :ring(ring) => ring.contains(point)
    :outline(corners) => outline.contains(corners, point.x, point.y)
  }
}

pub data Water { key name: Text, shape: Shape }

pub type Refusal = none_left | too_many | blank_name | taken_name | flawed(Flaw)

// Every edit, and whatever is read back from storage or a file, comes through `Waters.of`.
pub type Waters { pub readonly all: List<Water> }
  claim refusal_of(@all) is none

fn refusal_of(all: [Water]) -> Refusal? {
  if all.is_empty() { return :none_left }
  if all.size > most_waters { return :too_many }
  for i, water in all {
    if unicode.trim(water.name).is_empty() { return :blank_name }
    key = unicode.name_key(water.name)
    if all[..i].any(other => unicode.name_key(other.name) == key) { return :taken_name }
    if water.shape is :outline(corners) and outline.flaw_of(corners) is some(flaw) {
      return :flawed(flaw)
    }
  }

  none
}

pub fn Waters.of(take all: List<Water>) -> Waters fails Refusal {
  if refusal_of(all) is some(refusal) { fail refusal }
  Waters { all }
}

pub fn first_water(ring: Ring) -> Water { Water { name: "Water 1", shape: :ring(ring) } }

pub fn Waters.new(ring: Ring) -> Waters {
  Waters.of([first_water(ring)]) catch _ { panic("one ring breaks no rule") }
}

pub fn Waters.find(self, name: Str) -> Size? { @all.find_where(water => water.name == name) }

// The new water goes last, with the first name of its kind that's free.
pub fn Waters.added(self, shape: Shape) -> Waters fails Refusal {
  var number = 1
  while @all.any(water => unicode.name_key(water.name) == "water {number}") { number += 1 }
  Waters.of(@all + [Water { name: "Water {number}", shape }])
}

pub fn Waters.removed(self, index: Size) -> Waters fails Refusal {
  var all = copy @all
  _ = all.remove(index)
  Waters.of(all)
}

pub fn Waters.moved(self, from: Size, to: Size) -> Waters fails Refusal {
  var all = copy @all
  water = all.remove(from)
  all.insert(to, water)
  Waters.of(all)
}

pub fn Waters.renamed(self, index: Size, typed: Str) -> Waters fails Refusal {
  var all = copy @all
  all[index].name = unicode.trim(typed)
  Waters.of(all)
}

pub fn Waters.reshaped(self, index: Size, shape: Shape) -> Waters fails Refusal {
  var all = copy @all
  all[index].shape = shape
  Waters.of(all)
}

// The water that a sighting is at, by its position in her list.
pub type Site = Size?

pub fn Waters.sites_of(self, points: [Point]) -> List<Site> {
  points.map(point => @all.find_where(water => water.shape.contains(point)))
}
