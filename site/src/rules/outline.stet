// The shore of a water, as straight edges from corner to corner. Everything here is worked out in
// whole millimeters, so it's exact.
import ./point { Millimeters, millimeters }
import ./vector { Vector }

pub const fewest_corners = 3
pub const most_corners = 50

pub data Corner { x: Millimeters, y: Millimeters }

pub fn Corner.at(place: Vector) -> Corner {
  Corner { x: millimeters(place.x), y: millimeters(place.y) }
}

pub fn Corner.place(self) -> Vector { Vector { x: F64(@x), y: F64(@y) } / 1000.0 }

// An edge has the number of the corner that it starts from.
pub type Flaw = too_few | too_many | no_area | edges_meet(first: Size, second: Size)

// Why some corners don't make an outline, if they don't.
pub fn flaw_of(corners: [Corner]) -> Flaw? {
  claim (result is none) == is_outline(corners)

  if corners.size < fewest_corners { return :too_few }
  if corners.size > most_corners { return :too_many }
  if is_flat(corners) { return :no_area }

  // Neighbors needn't be compared. If one doubles back along the other, or has no length, then two
  // edges that aren't neighbors meet as well.
  for second in 2..corners.size {
    invariant every earlier in 0..second { is_clear(corners, earlier, earlier - 1) }

    for first in 0..second - 1 {
      invariant is_clear(corners, second, first)

      if first == 0 and second == corners.size - 1 { continue }
      if meet(corners[first], corners[first + 1], corners[second], end_of(corners, second)) {
        return :edges_meet(first, second)
      }
    }
  }

  none
}

// It has some area, and an edge meets only the two that are next to it.
pub spec fn is_outline(corners: [Corner]) -> Bool {
  3 <= corners.size <= 50
    and (any b in corners {
      any c in corners { cross(corners[0], b, c.x, c.y) != 0 }
    })
    and every edge in 0..corners.size { is_clear(corners, edge, edge - 1) }
}

// Whether an edge keeps clear of the first so many. The last edge is next to the first.
spec fn is_clear(corners: [Corner], edge: Int, count: Int) -> Bool {
  every other in 0..count {
    (other == 0 and edge == corners.size - 1)
      or not edges_meet(
        corner(corners, other),
        corner(corners, other + 1),
        corner(corners, edge),
        corner(corners, edge + 1),
      )
  }
}

// After the last corner comes the first again.
spec fn corner(corners: [Corner], i: Int) -> Corner {
  corners.get(i) else (corners.first() else Corner { x: 0, y: 0 })
}

// Twice the area of the triangle that a place makes with a and b, with a sign for its side.
spec fn cross(a: Corner, b: Corner, x: Int, y: Int) -> Int {
  (b.x - a.x) * (y - a.y) - (b.y - a.y) * (x - a.x)
}

spec fn lies_on(a: Corner, b: Corner, x: Int, y: Int) -> Bool {
  cross(a, b, x, y) == 0
    and (a.x <= x <= b.x or b.x <= x <= a.x)
    and (a.y <= y <= b.y or b.y <= y <= a.y)
}

spec fn parts(a: Corner, b: Corner, c: Corner, d: Corner) -> Bool {
  cross(a, b, c.x, c.y) < 0 < cross(a, b, d.x, d.y)
    or cross(a, b, d.x, d.y) < 0 < cross(a, b, c.x, c.y)
}

spec fn edges_meet(a: Corner, b: Corner, c: Corner, d: Corner) -> Bool {
  (parts(a, b, c, d) and parts(c, d, a, b))
    or lies_on(a, b, c.x, c.y)
    or lies_on(a, b, d.x, d.y)
    or lies_on(c, d, a.x, a.y)
    or lies_on(c, d, b.x, b.y)
}

fn end_of(corners: [Corner], edge: Size) -> Corner {
  corners[if edge + 1 == corners.size { 0 } else { edge + 1 }]
}

fn is_flat(corners: [Corner]) -> Bool {
  corners.all(b => corners.all(c => side(corners[0], b, c.x, c.y) == 0))
}

// Whether the edge from a to b crosses or touches the one from c to d.
fn meet(a: Corner, b: Corner, c: Corner, d: Corner) -> Bool {
  claim result == edges_meet(a, b, c, d)

  is_on(a, b, c.x, c.y)
    or is_on(a, b, d.x, d.y)
    or is_on(c, d, a.x, a.y)
    or is_on(c, d, b.x, b.y)
    or (side(a, b, c.x, c.y) * side(a, b, d.x, d.y) < 0
      and side(c, d, a.x, a.y) * side(c, d, b.x, b.y) < 0)
}

fn is_on(a: Corner, b: Corner, x: Millimeters, y: Millimeters) -> Bool {
  min(a.x, b.x) <= x <= max(a.x, b.x)
    and min(a.y, b.y) <= y <= max(a.y, b.y)
    and side(a, b, x, y) == 0
}

// Products of lengths up to this, which is 60 km, are quick in a browser.
const near = 60_000_000
const split = 131_072

// This is 1 on one side of the line from a to b, -1 on the other, and 0 on the line.
fn side(a: Corner, b: Corner, x: Millimeters, y: Millimeters) -> Int {
  claim never panics
  claim result == (if cross(a, b, x, y) > 0 { 1 } else if cross(a, b, x, y) < 0 { -1 } else { 0 })

  (across, down, right, below) = (b.x - a.x, b.y - a.y, x - a.x, y - a.y)
  if -near <= across <= near
      and -near <= down <= near
      and -near <= right <= near
      and -near <= below <= near {
    return compare(across * below, down * right)
  }

  // Longer ones may not fit an Int, and an i128 is slow, so each product is taken in two parts.
  (far_across, far_down) = (across / split, down / split)
  high = far_across * below - far_down * right
  if high > 50_000_000_000 { return 1 }
  if high < -50_000_000_000 { return -1 }
  low = (down - far_down * split) * right - (across - far_across * split) * below
  compare(high * split, low)
}

fn compare(a: Int, b: Int) -> Int {
  if a > b { 1 } else if a < b { -1 } else { 0 }
}

// Whether a place is inside an outline, or on its edge. From inside, a ray to the right crosses an
// odd number of edges.
pub fn contains(corners: [Corner], x: Millimeters, y: Millimeters) -> Bool {
  claim result == encloses(corners, x, y)

  var is_inside = false
  for edge, a in corners {
    invariant every i in 0..edge { not lies_on(corners[i], corner(corners, i + 1), x, y) }
    invariant is_inside == (crossings(corners, edge, x, y) % 2 == 1)

    b = end_of(corners, edge)
    if (y < a.y and y < b.y) or (y > a.y and y > b.y) or (x > a.x and x > b.x) { continue }
    turn = side(a, b, x, y)
    if turn == 0 and (x >= a.x or x >= b.x) { return true }
    if (a.y <= y < b.y and turn > 0) or (b.y <= y < a.y and turn < 0) { is_inside = not is_inside }
  }

  is_inside
}

pub spec fn encloses(corners: [Corner], x: Int, y: Int) -> Bool {
  (any i in 0..corners.size { lies_on(corners[i], corner(corners, i + 1), x, y) })
    or crossings(corners, corners.size, x, y) % 2 == 1
}

// How many of the first so many edges are level with a place, and to its right.
spec fn crossings(corners: [Corner], edges: Int, x: Int, y: Int) -> Int {
  range_list(0, edges)
    .count(i => corners.get(i) is some(a) and is_to_the_right(a, corner(corners, i + 1), x, y))
}

spec fn is_to_the_right(a: Corner, b: Corner, x: Int, y: Int) -> Bool {
  (a.y <= y < b.y and cross(a, b, x, y) > 0) or (b.y <= y < a.y and cross(a, b, x, y) < 0)
}

// Many programs end an outline with its first corner again.
pub fn without_repeat(corners: [Corner]) -> [Corner] {
  if corners.size > 1 and corners.last() == corners.first() {
    corners[..corners.size - 1]
  } else {
    corners
  }
}

pub data BadLine { number: Int }

// Reads lines such as "4.5, 10", in meters. A spreadsheet's cells paste with a tab between them.
pub fn read(text: Str) -> List<Corner> fails BadLine {
  var corners = List<Corner>()
  for i, line in text.lines() {
    if line.is_blank() { continue }
    corners.push(read_corner(line) else fail BadLine { number: i + 1 })
  }

  corners
}

fn read_corner(line: Str) -> Corner? {
  (x, y) = line.trim().cut(if line.has(',') { ',' } else { '\t' })
  Corner { x: try read_length(x), y: try read_length(try y) }
}

fn read_length(meters: Str) -> Millimeters? {
  Millimeters.of(try ((try meters.trim().to_float()) * 1000.0).round().to_int())
}

pub fn write(corners: [Corner]) -> Text {
  corners.map(it => "{it.place().x}, {it.place().y}\n").join("")
}
