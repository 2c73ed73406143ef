// A water that's a circle.
import ./point { Millimeters, Point, millimeters }
import ./recording { Recording }
import ./vector { Vector }

pub type Radius = Int where 1 <= it <= 1_000_000_000

// An animal is at the water while it's in this circle, or on its edge.
pub data Ring { x: Millimeters, y: Millimeters, radius: Radius }

pub fn Ring.around(center: Vector, meters: F64) -> Ring {
  Ring {
    x: millimeters(center.x),
    y: millimeters(center.y),
    radius: (meters * 1000.0).round().to_int_clamped(1, 1_000_000_000),
  }
}

pub fn Ring.center(self) -> Vector { Vector { x: F64(@x), y: F64(@y) } / 1000.0 }
pub fn Ring.meters(self) -> F64 { F64(@radius) / 1000.0 }

pub fn Ring.contains(self, point: Point) -> Bool {
  claim never panics
  claim result
    == ((point.x - @x) * (point.x - @x) + (point.y - @y) * (point.y - @y) <= @radius * @radius)

  (dx, dy) = (point.x - @x, point.y - @y)
  -@radius <= dx <= @radius and -@radius <= dy <= @radius and dx * dx + dy * dy <= @radius * @radius
}

// A first guess for a pasted recording: the water is where the sightings are thickest.
pub fn Ring.guess(recording: Recording) -> Ring {
  (low, high) = recording.bounds()
  radius = max(high.x - low.x, high.y - low.y) / 8.0
  places = recording.points.map(point => point.place())
  spots = places.chunks(places.size.ceil_div(100)).list().map(chunk => chunk[0])
  busiest = spots.max_by(spot => places.count(place => place.distance_to(spot) < radius)) else low
  Ring.around(busiest, radius)
}
