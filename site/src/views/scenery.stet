// What lies under and over the animals on the map.
import math { tau }
import ../rules/sample { Patch }
import ../rules/vector { Vector }
import ../rules/wording
import ../state/camera

pub live grid_meters = wording.round_step(50.0 / camera.scale)

pub view Ground() {
  live side = (@grid_meters * camera.ground.scale).round_to(6)

  <pattern id="grid" width={@side} height={@side} patternUnits="userSpaceOnUse">
    <path class="grid" d="M 0 {@side} V 0 H {@side}" stroke-width={1.5 / camera.placement.scale}/>
  </pattern>
  <rect x="-4000" y="-4000" width="8800" height="8400" fill="url(#grid)"/>
}

// A circle with a wandering edge, of `lobes` bulges that each stand out by `depth` of the radius.
fn outline(patch: Patch, size: F64, lobes: F64, depth: F64) -> Text {
  List
    .filled_by(90, i => {
      angle = tau * F64(i) / 90.0
      wander = (lobes * angle + patch.center.x).sin()
        + 0.6 * ((lobes + 3.0) * angle + patch.center.y).sin()
      radius = patch.radius * size * (1.0 + depth * wander)
      camera.ground.spot(patch.center + Vector { x: angle.cos(), y: angle.sin() } * radius)
    })
    .join(" ")
}

pub view Pond() {
  <polygon class="mud" points={outline(sample.pond, 1.2, 3.0, 0.035)}/>
  <polygon class="shallows" points={outline(sample.pond, 0.97, 2.0, 0.02)}/>
  <polygon class="deep" points={outline(sample.pond, 0.66, 2.0, 0.05)}/>
}

pub view Bushes() {
  for i, bush in sample.bushes key i {
    <g class="bush">
      <polygon class="shade" points={outline(bush, 1.0, 7.0, 0.045)} transform="translate(4 5)"/>
      <polygon points={outline(bush, 1.0, 7.0, 0.045)}/>
      <polygon class="crown" points={outline(bush, 0.62, 5.0, 0.08)} transform="translate(-3 -3)"/>
    </g>
  }
}
