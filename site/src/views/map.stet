// The overhead replay.
import browser
import extra/gestures
import extra/zoomable/buttons { Buttons }
import ../rules/outline
import ../rules/projection
import ../rules/vector { Vector }
import ../rules/wording
import ../state/camera
import ../state/outlining
import ../state/review
import ../state/selection
import ../state/session
import ../state/shaping
import ./names
import ./scenery
import ./shores
import ./spotlight
import ./toolbar
import ./tracks

const tap_pixels = 24.0
const corner_pixels = 8.0

var pointers = gestures.Pointers.new()

fn size_of(event: PointerEvent) -> Vector { Vector { x: event.width, y: event.height } }

fn spot_of(event: PointerEvent) -> Vector {
  projection.from_screen(Vector { x: event.x, y: event.y }, size_of(event))
}

fn move(event: PointerEvent) {
  motion = @pointers.move(event) else return
  if shaping.is_dragging { return shaping.drag_to(camera.place_under(spot_of(event))) }
  camera.follow(motion, size_of(event))
}

fn lift(event: PointerEvent) {
  if @pointers.lift(event) {
    if outlining.draft is none { tap(event) } else { place_corner(event) }
  }

  shaping.release()
}

fn tap(event: PointerEvent) {
  match tracks.track_near(spot_of(event), tap_pixels / projection.pixels_per_unit(size_of(event))) {
    some(track) => selection.select(track)
    none => selection.clear()
  }
}

// A click on the first corner closes the outline, and a second click on the last does nothing.
fn place_corner(event: PointerEvent) {
  reach = corner_pixels / projection.pixels_per_unit(size_of(event))
  is_under = outlining.corners.map(
    corner => camera.spot_of(corner.place()).distance_to(spot_of(event)) <= reach
  )
  if is_under.size >= outline.fewest_corners and is_under[0] { return outlining.save() }
  if is_under.last() != true { outlining.add_corner(camera.place_under(spot_of(event))) }
}

fn follow_size(element: HTMLElement) {
  ResizeObserver(_ => {
    box = element.get_bounding_client_rect()
    camera.resize(Vector { x: box.width, y: box.height })
  }).observe(element)
}

pub view Overhead() {
  live place = camera.placement

  <div
    class="map"
    on.mount={follow_size(element)}
    class.reviewing={review.place is not none}
    class.outlining={outlining.draft is not none}
  >
    <svg
      viewBox="0 0 {projection.width} {projection.height}"
      role="img"
      aria-label="The herd from above"
      on.pointerdown={@pointers.press(event)}
      on.pointermove={move(event)}
      on.pointerup={lift(event)}
      on.pointercancel={
        @pointers.cancel(event)
        shaping.cancel()
      }
      on.wheel.prevent={camera.follow(gestures.wheel(event, always_zooms: true), size_of(event))}
    >
      <g transform="translate({@place.x} {@place.y}) scale({@place.scale})">
        <scenery.Ground/>
        if session.current.is_sample { <scenery.Pond/> }
        <tracks.WholePaths/>
        <tracks.Trails/>
        if session.current.is_sample { <scenery.Bushes/> }
        <spotlight.Spotlight/>
      </g>
      <shores.Shores/>
      <tracks.Markers/>
      <shores.Handles/>
      <names.Names/>
    </svg>
    // The toolbar would cover ground that she may need to click on.
    if outlining.draft is none { <toolbar.Toolbar/> }
    <p class="grid-note">"Grid: {wording.length(scenery.grid_meters)}"</p>
    // `can_zoom_out` turns Show all on and off too, and one of the two always has somewhere to go.
    <Buttons
      can_zoom_in={@place.scale < camera.most_zoom}
      can_zoom_out={true}
      on.zoom={if value == 0.0 { camera.show_all() } else { camera.zoom(value) }}
    />
  </div>
}
