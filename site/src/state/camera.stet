// Which part of the ground the map shows.
import extra/gestures { Motion, Placement }
import ../rules/projection { Projection, middle }
import ../rules/vector { Vector }
import ./session

pub const least_zoom = 0.5
pub const most_zoom = 200.0
const key_step = projection.height / 5.0

pub var placement = Placement {}
pub live ground = Projection(session.recording)

// The picture's units in a meter, at this zoom.
pub live scale = @ground.scale * @placement.scale

// The size of the map on the screen.
pub var pixels = Vector { x: projection.width, y: projection.height }

// The picture shrinks with the map, and the animals and the names would get too small to read.
pub live magnification = if @pixels.x < 480.0 or @pixels.y < 240.0 {
  1.8
} else if @pixels.x < 660.0 or @pixels.y < 330.0 {
  1.4
} else {
  1.0
}

pub fn resize(size: Vector) { @pixels = size }

// Where a place on the ground is drawn.
pub fn spot_of(place: Vector) -> Vector {
  Vector { x: @placement.x, y: @placement.y } + @ground.to_picture(place) * @placement.scale
}

pub fn place_under(spot: Vector) -> Vector {
  (x, y) = @placement.point_under(spot.x, spot.y)
  @ground.to_ground(Vector { x, y })
}

// Takes a gesture in screen pixels, on a map of this size.
pub fn follow(motion: Motion, element: Vector) {
  at = projection.from_screen(Vector { x: motion.x, y: motion.y }, element)
  unit = projection.pixels_per_unit(element)
  scaled = Motion { ..motion, x: at.x, y: at.y, dx: motion.dx / unit, dy: motion.dy / unit }
  @placement.follow(scaled, min_scale: least_zoom, max_scale: most_zoom)
}

pub fn zoom(times: F64) {
  motion = Motion { x: middle.x, y: middle.y, scale: times }
  @placement.follow(motion, min_scale: least_zoom, max_scale: most_zoom)
}

pub fn look_toward(direction: Vector) {
  @placement.x -= key_step * direction.x
  @placement.y -= key_step * direction.y
}

// Centers the map on a place, with about this many meters from top to bottom.
pub fn look_at(place: Vector, meters: F64) {
  times = (projection.height / (meters * @ground.scale)).clamp(1.0, most_zoom)
  corner = middle - @ground.to_picture(place) * times
  @placement = Placement { x: corner.x, y: corner.y, scale: times }
}

pub fn show_all() { @placement = Placement {} }

task open_recording {
  restart on session.recording

  show_all()
}
