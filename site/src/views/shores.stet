// The edges of the waters on the map. The picked one has handles while Waters or Results is open.
import ../rules/outline { Corner }
import ../rules/ring { Ring }
import ../rules/vector { Vector }
import ../state/camera
import ../state/outlining
import ../state/review
import ../state/shaping { Handle }

live is_open = review.panel is :waters | :results and outlining.draft is none

fn points_of(corners: [Corner]) -> Text {
  spots = corners.map(corner => camera.spot_of(corner.place()))
  spots.map(spot => "{spot.x.round_to(2)},{spot.y.round_to(2)}").join(" ")
}

pub view Shores() {
  for water in shaping.shown {
    is_picked = water.name == shaping.picked.name
    <g
      class="shore"
      class.open={@is_open}
      class.picked={is_picked}
      class.refused={is_picked and shaping.is_refused}
    >
      match water.shape {
        :ring(ring) => <Circle ring={ring}/>
        :outline(corners) => <polygon class="outline" points={points_of(corners)}/>
      }
    </g>
  }
}

view Circle(ring: Ring) {
  live center = camera.spot_of(ring.center())

  <circle
    class="ring"
    cx={@center.x.round_to(2)}
    cy={@center.y.round_to(2)}
    r={(ring.meters() * camera.scale).round_to(2)}
  />
}

pub view Handles() {
  if outlining.draft is not none {
    <Draft/>
  } else if @is_open {
    match shaping.picked.shape {
      :ring(ring) => {
        center = camera.spot_of(ring.center())
        edge = center + Vector { x: ring.meters() * camera.scale }
        <Knob class="knob-center" handle={:center} spot={center}/>
        <Knob class="knob-edge" handle={:edge} spot={edge}/>
      }
      // Corners may be close together, so each has a short reach.
      :outline(corners) => for i, corner in corners key i {
        <Knob
          class="knob-corner"
          handle={:corner(i)}
          spot={camera.spot_of(corner.place())}
          size={4}
          reach={8}
        />
      }
    }
  }
}

// The moves bubble to the map, which knows where on the ground the pointer is.
view Knob(handle: Handle, spot: Vector, size: Int = 7, reach: Int = 22, ...g) {
  <g on.pointerdown={if event.button == 0 { shaping.grab(handle) }} on.pointermove={} ...>
    <circle class="reach" cx={spot.x} cy={spot.y} r={reach}/>
    <circle class="disc" cx={spot.x} cy={spot.y} r={size}/>
  </g>
}

// A paste may have far more corners than an outline can, and those get no dots.
view Draft() {
  <polyline class="draft" points={points_of(outlining.corners)}/>
  for i, corner in outlining.corners.first_items(outline.most_corners + 1) key i {
    spot = camera.spot_of(corner.place())
    <circle class="disc drafted" cx={spot.x} cy={spot.y} r={if i == 0 { 6 } else { 3 }}/>
  }
}
