// Fits the ground into the map's picture, before any zooming.
import ./recording { PointId, Recording }
import ./vector { Vector }

pub const width = 800.0
pub const height = 400.0
pub const middle = Vector { x: width / 2.0, y: height / 2.0 }

// `center` is the place that's drawn in the middle, and `scale` is the picture's units in a meter.
pub data Projection { center: Vector, scale: F64 }

pub fn Projection.new(recording: Recording) -> Projection {
  (low, high) = recording.bounds()
  size = high - low
  Projection {
    center: (low + high) / 2.0,
    scale: 0.92 * min(width / max(size.x, 0.01), height / max(size.y, 0.01)),
  }
}

pub fn Projection.to_picture(self, place: Vector) -> Vector { middle + (place - @center) * @scale }
pub fn Projection.to_ground(self, spot: Vector) -> Vector { @center + (spot - middle) / @scale }

// The points of an SVG polyline. A very long path is thinned out, but keeps its last point.
pub fn Projection.line(self, recording: Recording, path: [PointId]) -> Text {
  step = 1 + path.size / 4000
  var spots = List<Text>()
  for i, id in path {
    if i % step == 0 or i == path.size - 1 { spots.push(@spot(recording.points[id].place())) }
  }

  spots.join(" ")
}

pub fn Projection.spot(self, place: Vector) -> Text {
  spot = @to_picture(place)
  "{spot.x.round_to(2)},{spot.y.round_to(2)}"
}

// The picture is centered in its element, as large as fits. This gives the number of screen pixels
// in one of its units.
pub fn pixels_per_unit(element: Vector) -> F64 {
  max(min(element.x / width, element.y / height), 0.001)
}

pub fn from_screen(pixel: Vector, element: Vector) -> Vector {
  middle + (pixel - element / 2.0) / pixels_per_unit(element)
}

expect from_screen(Vector { x: 0.0, y: 100.0 }, Vector { x: 400.0, y: 400.0 }) == Vector {}
