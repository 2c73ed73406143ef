// A study's waters, in her order, and which of them each sighting is at.
import unicode
import ./outline { Corner, Flaw }
import ./point { Point }
import ./ring { Ring }

pub const most_waters = 8

pub type Shape = ring(Ring) | outline(List<Corner>)

pub fn Shape.contains(self, point: Point) -> Bool {
  match self {
    :ring(ring) => ring.contains(point)
    :outline(corners) => outline.contains(corners, point.x, point.y)
  }
}

pub data Water { key name: Text, shape: Shape }

pub type Refusal = none_left | too_many | blank_name | taken_name | flawed(Flaw)

// Every edit, and whatever is read back from storage or a file, comes through `Waters.of`.
pub type Waters { pub readonly all: List<Water> }
  claim keeps_the_rules(@all)

pub spec fn keeps_the_rules(all: [Water]) -> Bool {
  1 <= all.size <= 8 and every i in 0..all.size { is_sound(all, i) }
}

spec fn is_sound(all: [Water], i: Int) -> Bool {
  water = all.get(i) else return false
  unicode.trim(water.name) != ""
    and (every earlier in 0..i {
      unicode.name_key(all[earlier].name) != unicode.name_key(water.name)
    })
    and if water.shape is :outline(corners) { outline.is_outline(corners) }
}

fn refusal_of(all: [Water]) -> Refusal? {
  claim (result is none) == keeps_the_rules(all)

  if all.is_empty() { return :none_left }
  if all.size > most_waters { return :too_many }
  for i, water in all {
    if unicode.trim(water.name).is_empty() { return :blank_name }
    key = unicode.name_key(water.name)
    if all[..i].any(other => unicode.name_key(other.name) == key) { return :taken_name }
    if water.shape is :outline(corners) and outline.flaw_of(corners) is some(flaw) {
      return :flawed(flaw)
    }
  }

  none
}

pub fn Waters.of(take all: List<Water>) -> Waters fails Refusal {
  claim succeeds == keeps_the_rules(old all)
  claim if succeeds { result.all == old all }

  if refusal_of(all) is some(refusal) { fail refusal }
  Waters { all }
}

pub fn first_water(ring: Ring) -> Water { Water { name: "Water 1", shape: :ring(ring) } }

pub fn Waters.new(ring: Ring) -> Waters {
  Waters.of([first_water(ring)]) catch _ { panic("one ring breaks no rule") }
}

pub fn Waters.find(self, name: Text?) -> Size? { @all.find_where(water => name == water.name) }

// The new water goes last, with the first name of its kind that's free.
pub fn Waters.added(self, shape: Shape) -> Waters fails Refusal {
  var number = 1
  while @all.any(water => unicode.name_key(water.name) == "water {number}") { number += 1 }
  Waters.of(@all + [Water { name: "Water {number}", shape }])
}

pub fn Waters.removed(self, index: Size) -> Waters fails Refusal {
  var all = copy @all
  _ = all.remove(index)
  Waters.of(all)
}

pub fn Waters.moved(self, from: Size, to: Size) -> Waters fails Refusal {
  var all = copy @all
  water = all.remove(from)
  all.insert(to, water)
  Waters.of(all)
}

pub fn Waters.renamed(self, index: Size, typed: Str) -> Waters fails Refusal {
  var all = copy @all
  all[index].name = unicode.trim(typed)
  Waters.of(all)
}

// A water's earlier name and its present one, if that's all that has changed.
pub fn Waters.renaming_since(self, earlier: Waters) -> (Text, Text)? {
  if @all.map(water => water.shape) != earlier.all.map(water => water.shape) { return none }
  [lost] = earlier.all.filter(water => @find(water.name) is none) else return none
  [gained] = @all.filter(water => earlier.find(water.name) is none) else return none
  (lost.name, gained.name)
}

pub fn Waters.reshaped(self, index: Size, shape: Shape) -> Waters fails Refusal {
  var all = copy @all
  all[index].shape = shape
  Waters.of(all)
}

// The water that a sighting is at, by its position in her list.
pub type Site = Size?

pub fn Waters.sites_of(self, points: [Point]) -> List<Site> {
  // Each sighting is at the first water that has it, and at no other.
  claim result.size == points.size
  claim every id, site in result {
    (if site is some(index) { index < @all.size and has(@all[index].shape, points[id]) })
      and every earlier in 0..(site else @all.size) { not has(@all[earlier].shape, points[id]) }
  }

  points.map(point => @all.find_where(water => water.shape.contains(point)))
}

spec fn has(shape: Shape, point: Point) -> Bool {
  match shape {
    :ring(ring) => ring.contains(point)
    :outline(corners) => outline.encloses(corners, point.x, point.y)
  }
}
