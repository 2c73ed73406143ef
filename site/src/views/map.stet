// The overhead replay.
import extra/gestures
import extra/zoomable/buttons { Buttons }
import ../rules/projection
import ../rules/vector { Vector }
import ../rules/wording
import ../state/camera
import ../state/review
import ../state/selection
import ../state/session
import ./scenery
import ./spotlight
import ./toolbar
import ./tracks

const tap_pixels = 24.0

var pointers = gestures.Pointers.new()

fn size_of(event: PointerEvent) -> Vector { Vector { x: event.width, y: event.height } }

fn tap(event: PointerEvent) {
  spot = projection.from_screen(Vector { x: event.x, y: event.y }, size_of(event))
  match tracks.track_near(spot, tap_pixels / projection.pixels_per_unit(size_of(event))) {
    some(track) => selection.select(track)
    none => selection.clear()
  }
}

pub view Overhead() {
  live place = camera.placement

  <div class="map" class.reviewing={review.place is not none}>
    <svg
      viewBox="0 0 {projection.width} {projection.height}"
      role="img"
      aria-label="The herd from above"
      on.pointerdown={@pointers.press(event)}
      on.pointermove={
        if @pointers.move(event) is some(motion) { camera.follow(motion, size_of(event)) }
      }
      on.pointerup={if @pointers.lift(event) { tap(event) }}
      on.pointercancel={@pointers.cancel(event)}
      on.wheel.prevent={camera.follow(gestures.wheel(event, always_zooms: true), size_of(event))}
    >
      <g transform="translate({@place.x} {@place.y}) scale({@place.scale})">
        <scenery.Ground/>
        if session.current.is_sample { <scenery.Pond/> }
        <tracks.WholePaths/>
        <tracks.Trails/>
        if session.current.is_sample { <scenery.Bushes/> }
        <spotlight.Spotlight/>
      </g>
      <tracks.Markers/>
    </svg>
    <toolbar.Toolbar/>
    <p class="grid-note">"Grid: {wording.length(scenery.grid_meters)}"</p>
    <Buttons
      can_zoom_in={@place.scale < camera.most_zoom}
      can_zoom_out={@place != gestures.Placement {}}
      on.zoom={if value == 0.0 { camera.show_all() } else { camera.zoom(value) }}
    />
  </div>
}
