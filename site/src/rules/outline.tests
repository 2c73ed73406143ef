const pan = "0,0\n10,0\n10,4\n4,4\n4,10\n0,10"

fn flaw_in(lines: Str) -> Flaw? { flaw_of(without_repeat(read(lines.replace(" ", "\n")))) }

test "an outline is refused if it crosses itself, has no area or touches itself" {
  expect flaw_in("0,0 4,4 4,0 0,4") == :edges_meet(0, 2)
  expect flaw_in("0,0 2,0 4,0") == :no_area
  expect flaw_in("0,0 4,0 4,4 2,0 0,4") == :edges_meet(0, 2)
  expect flaw_in("0,0 10,0 10,4 -2,5 4,10 0,10") == :edges_meet(2, 5)
  expect flaw_in("0,0 4,0 4,0 4,4") == :edges_meet(0, 2)
  expect flaw_in("0,0 6,0 4,0 4,4") == :edges_meet(0, 2)
  expect flaw_in("0,0 2,0 4,0 4,4") is none and flaw_in(pan) is none
}

test "an outline has 3 to 50 corners, not counting a last one that repeats the first" {
  for (count, flaw) in [(2, some(Flaw.too_few)), (3, none), (50, none), (51, some(Flaw.too_many))] {
    lines = List.filled_by(count, i => "{i},{i * i}").join(" ")
    expect flaw_in(lines) == flaw and flaw_in("{lines} 0,0") == flaw
  }

  expect flaw_in("") == :too_few and flaw_in("1,1") == :too_few
}

test "the edge is at the water, and a millimeter beyond it isn't" {
  slope = read("0,0\n9,0\n0,3")
  expect contains(slope, 3000, 2000) and not contains(slope, 3001, 2000)
  for corners in [read(pan), read(pan).reversed()] {
    expect [(0, 4000), (2000, 4000), (4000, 4000), (7000, 4000), (10_000, 0)].all(
      ((x, y)) => contains(corners, x, y)
    )
    expect not [(-1000, 4000), (4001, 4001), (7000, 7000), (10_001, 0)].any(
      ((x, y)) => contains(corners, x, y)
    )
  }
}

test "an outline as large as the ground is still exact" {
  vast = read("-10000000,-10000000\n10000000,9999999.999\n-10000000,10000000")
  expect flaw_of(vast) is none and contains(vast, 0, 0)
  expect not contains(vast, 9_999_999_999, 9_999_999_998)
  expect contains(vast, 9_999_999_999, 9_999_999_999)
}

type Few = Int where 0 <= it <= 4
type Dot = (Int, Int)

// The slow model draws each edge on a grid that's twelve times as fine as the corners' own.
fn dots(a: Corner, b: Corner) -> List<Dot> {
  var found = List<Dot>()
  for x in 12 * min(a.x, b.x)..=12 * max(a.x, b.x) {
    for y in 12 * min(a.y, b.y)..=12 * max(a.y, b.y) {
      if (x - 12 * a.x) * (b.y - a.y) == (y - 12 * a.y) * (b.x - a.x) { found.push((x, y)) }
    }
  }

  found
}

// It solves for the place where two edges' lines cross, or compares their dots if they're parallel.
fn share_a_place(a: Corner, b: Corner, c: Corner, d: Corner) -> Bool {
  whole = F64((b.x - a.x) * (d.y - c.y) - (b.y - a.y) * (d.x - c.x))
  if whole == 0.0 { return dots(a, b).any(dot => dots(c, d).has(dot)) }
  along_first = F64((c.x - a.x) * (d.y - c.y) - (c.y - a.y) * (d.x - c.x)) / whole
  along_second = F64((c.x - a.x) * (b.y - a.y) - (c.y - a.y) * (b.x - a.x)) / whole
  0.0 <= along_first <= 1.0 and 0.0 <= along_second <= 1.0
}

fn edges_of(corners: [Corner]) -> List<(Corner, Corner)> {
  List.filled_by(corners.size, i => (corners[i], corners[(i + 1) % corners.size]))
}

fn is_simple(corners: [Corner]) -> Bool {
  edges = edges_of(corners)
  for i, (a, b) in edges {
    (_, next) = edges[(i + 1) % edges.size]
    onward = dots(b, next)
    if a == b or dots(a, b).count(dot => onward.has(dot)) > 1 { return false }
    for skipped in 2..edges.size - 1 {
      (c, d) = edges[(i + skipped) % edges.size]
      if share_a_place(a, b, c, d) { return false }
    }
  }

  edges.size >= 3 and edges.sum(((a, b)) => a.x * b.y - a.y * b.x) != 0
}

// Seen from inside, the edges sweep out a whole turn.
fn is_surrounded(corners: [Corner], x: Int, y: Int) -> Bool {
  var angle = 0.0
  for (a, b) in edges_of(corners) {
    if dots(a, b).has((12 * x, 12 * y)) { return true }
    (ax, ay, bx, by) = (a.x - x, a.y - y, b.x - x, b.y - y)
    angle += F64(ax * by - ay * bx).atan2(F64(ax * bx + ay * by))
  }

  angle.abs() > 3.0
}

test "outlines are judged as a slow model judges them, at any size" (
  first: [(Few, Few); 3],
  more: List<(Few, Few)>,
  is_vast: Bool,
) {
  scale = if is_vast { 2_499_999_999 } else { 1 }
  var corners = first.map(((x, y)) => Corner { x, y }).list()

  // A corner that spoils the outline is taken off again, so that many grow to be concave.
  for (x, y) in more.first_items(8) {
    corners.push(Corner { x, y })
    is_sound = flaw_of(scaled(corners, scale)) is none
    expect is_sound == is_simple(corners)
    if not is_sound { _ = corners.pop() }
  }

  expect (flaw_of(scaled(corners, scale)) is none) == is_simple(corners)
  if not is_simple(corners) { return }
  for x in -1..=4 {
    for y in -1..=4 {
      expect contains(scaled(corners, scale), x * scale, y * scale) == is_surrounded(corners, x, y)
    }
  }
}

fn scaled(corners: [Corner], scale: Int) -> List<Corner> {
  corners.map(corner => Corner { x: corner.x * scale, y: corner.y * scale })
}

test "corners read back as they were written" (corners: List<Corner>) {
  expect read(write(corners)) == corners
}

test "corners are rounded to a millimeter, and a bad line is named" {
  expect read(" 1.0004 , -2.0006\r\n\n3\t4\n")
    == [Corner { x: 1000, y: -2001 }, Corner { x: 3000, y: 4000 }]
  for bad in ["1", "1,", "1,2,3", "x,y", "1,5\t2,5", "nan,0", "inf,0", "0,10000000.001"] {
    expect read("0,0\n\n{bad}") fails BadLine { number: 3 }
  }
}
