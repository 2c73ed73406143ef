// Finds room on the map for names, so that none covers another.
import ./vector { Vector }

pub const font_size = 11.0
pub const line_height = 15.0

pub data Area { left: F64, top: F64, right: F64, bottom: F64 }

pub fn Area.around(center: Vector, size: Vector) -> Area {
  (low, high) = (center - size / 2.0, center + size / 2.0)
  Area { left: low.x, top: low.y, right: high.x, bottom: high.y }
}

pub fn Area.center(self) -> Vector { Vector { x: @left + @right, y: @top + @bottom } / 2.0 }

pub fn Area.overlaps(self, other: Area) -> Bool {
  @left < other.right and other.left < @right and @top < other.bottom and other.top < @bottom
}

pub fn Area.holds(self, other: Area) -> Bool {
  @left <= other.left and other.right <= @right and @top <= other.top and other.bottom <= @bottom
}

// The room that a name takes, with its halo. The font isn't known, so this errs on the wide side.
pub fn size_of(name: Str) -> Vector {
  var ems = 0.0
  for letter in name.chars {
    ems += match letter {
      'i' | 'j' | 'l' | 'I' | 'f' | 'r' | 't' | ' ' | ',' | '.' | '-' => 0.5
      'm' | 'w' | 'M' | 'W' | '@' | '%' => 1.15
      'a'..='z' | '0'..='9' => 0.72
      '!'..='~' => 0.88
      else => 1.3
    }
  }

  Vector { x: font_size * ems + 4.0, y: line_height }
}

// The areas that have been given to names.
pub type Reservations { taken: List<Area> }
  claim every later in 0..@taken.size {
    every earlier in 0..later { not @taken[earlier].overlaps(@taken[later]) }
  }

pub fn Reservations.new() -> Reservations { Reservations { taken: [] } }

// Takes the first of these areas that's free, if any is.
pub fn Reservations.reserve(edit self, wishes: [Area]) -> Area? {
  claim if result is some(area) {
    identical(@taken, old @taken + [area])
  } else {
    identical(self, old self)
  }

  free = try wishes.first_where(wish => not @taken.any(area => area.overlaps(wish)))
  @taken.push(free)
  free
}
