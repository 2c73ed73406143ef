// The edge of the water on the map. It has handles while the panel of times is open.
import ../state/camera
import ../state/review
import ../state/watering { Handle }

pub view Ring() {
  live center = camera.spot_of(watering.hole.center())
  live radius = watering.hole.meters() * camera.scale

  <circle
    class="ring"
    class.open={review.panel == :water}
    cx={@center.x.round_to(2)}
    cy={@center.y.round_to(2)}
    r={@radius.round_to(2)}
  />
}

pub view Handles() {
  live center = camera.spot_of(watering.hole.center())

  if review.panel == :water {
    <Knob handle={:center} x={@center.x} y={@center.y}/>
    <Knob handle={:edge} x={@center.x + watering.hole.meters() * camera.scale} y={@center.y}/>
  }
}

// The moves bubble to the map, which knows where on the ground the pointer is.
view Knob(handle: Handle, x: F64, y: F64) {
  <g
    class="knob knob-{handle.name}"
    on.pointerdown={if event.button == 0 { watering.grab(handle) }}
    on.pointermove={}
  >
    <circle class="reach" cx={x} cy={y} r="22"/>
    <circle class="disc" cx={x} cy={y} r="7"/>
  </g>
}
