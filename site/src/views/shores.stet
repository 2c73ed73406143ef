// The edges of the waters on the map. The picked one has handles while Waters or Results is open.
import ../rules/water { Ring }
import ../state/camera
import ../state/review
import ../state/shaping { Handle }

live is_open = review.panel is :waters | :results

pub view Shores() {
  for water in shaping.current.all {
    <g class="shore" class.open={@is_open} class.picked={water.name == shaping.picked.name}>
      if water.shape is :ring(ring) { <Circle ring={ring}/> }
    </g>
  }
}

view Circle(ring: Ring) {
  live center = camera.spot_of(ring.center())

  <circle
    class="ring"
    cx={@center.x.round_to(2)}
    cy={@center.y.round_to(2)}
    r={(ring.meters() * camera.scale).round_to(2)}
  />
}

pub view Handles() {
  if @is_open and shaping.picked.shape is :ring(ring) {
    center = camera.spot_of(ring.center())
    <Knob class="knob-center" handle={:center} x={center.x} y={center.y}/>
    <Knob
      class="knob-edge"
      handle={:edge}
      x={center.x + ring.meters() * camera.scale}
      y={center.y}
    />
  }
}

// The moves bubble to the map, which knows where on the ground the pointer is.
view Knob(handle: Handle, x: F64, y: F64, ...g) {
  <g on.pointerdown={if event.button == 0 { shaping.grab(handle) }} on.pointermove={} ...>
    <circle class="reach" cx={x} cy={y} r="22"/>
    <circle class="disc" cx={x} cy={y} r="7"/>
  </g>
}
