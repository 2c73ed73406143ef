// The names on the map, over all else. A track's is left off if there's no room for it.
import ../rules/herd { Track }
import ../rules/lettering { Area, Reservations, line_height }
import ../rules/projection
import ../rules/vector { Vector }
import ../rules/waters { Shape, Water }
import ../state/camera
import ../state/review
import ../state/selection
import ../state/session
import ../state/shaping
import ./coats { coat }
import ./tracks { Figure }

// The toolbar and the zoom buttons cover this much of the map's top and foot.
const margin_pixels = 46.0

// A water's has no track.
data Label { track: Track?, text: Text, area: Area }

live in_view =
  Area.around(projection.middle, camera.pixels / projection.pixels_per_unit(camera.pixels))

data Wish { track: Track, text: Text, places: List<Area> }

// These take a while in a crowd, so they're kept while she drags a water or picks a track.
live wishes =
  tracks.figures.map(it => Wish { track: it.track, text: it.label, places: places_for_figure(it) })

// The waters go first, and then the tracks that she's working on, the animals and the pile.
live labels = {
  var reservations = Reservations(), placed = List<Label>()
  for water in shaping.shown {
    area = reservations.reserve(places_for_water(water)) else continue
    placed.push(Label { track: none, text: water.name, area })
  }

  for wish in @wishes.sorted_by(wish => rank(wish.track)) {
    area = reservations.reserve(wish.places) else continue
    placed.push(Label { track: wish.track, text: wish.text, area })
  }

  placed
}

fn rank(track: Track) -> (Bool, Bool, Bool) {
  (selection.track != track, not review.is_about(track), not session.herd.is_animal(track))
}

// Where two animals meet, the lower one's name goes beneath it, so that it's clear whose each is.
fn is_crowded_from_above(figure: Figure) -> Bool {
  (here, scale) = (figure.pose.place, camera.scale)
  tracks.figures.any(other => {
    -28.0 < (other.pose.place.y - here.y) * scale < 0.0
      and (other.pose.place.x - here.x).abs() * scale < 40.0
  })
}

fn places_for_figure(figure: Figure) -> List<Area> {
  (spot, scale) = (camera.spot_of(figure.pose.place), camera.magnification)
  if not @in_view.overlaps(Area.around(spot, Vector { x: 30.0, y: 30.0 })) { return [] }
  size = lettering.size_of(figure.label)
  beside = size.x / 2.0 + 13.0
  y = if is_crowded_from_above(figure) { 18.0 } else { -18.0 }
  [Vector { y }, Vector { y: -y }, Vector { x: beside }, Vector { x: -beside }]
    .map(offset => Area.around(spot + offset * scale, size * scale))
    .filter(area => @in_view.holds(area))
}

// A water's name goes under it, or as near there as is in sight and free.
fn places_for_water(water: Water) -> List<Area> {
  (bounds, foot) = extent(water.shape)
  if not @in_view.overlaps(bounds) { return [] }
  size = lettering.size_of(water.name) * camera.magnification
  margin = margin_pixels / projection.pixels_per_unit(camera.pixels) + size.y / 2.0
  x = min(max(foot, @in_view.left + size.x / 2.0), @in_view.right - size.x / 2.0)
  y = min(max(bounds.bottom + 0.7 * size.y, @in_view.top + margin), @in_view.bottom - margin)
  [0.0, 1.0, -1.0, 2.0, -2.0, 3.0, -3.0, 4.0, -4.0, -5.0, -6.0, -7.0, 5.0, 6.0, 7.0]
    .map(rows => Area.around(Vector { x, y: y + 1.01 * rows * size.y }, size))
    .filter(area => @in_view.top <= area.top and area.bottom <= @in_view.bottom)
}

// The part of the picture that a shape spans, and how far across its lowest part is.
fn extent(shape: Shape) -> (Area, F64) {
  match shape {
    :ring(ring) => {
      (center, width) = (camera.spot_of(ring.center()), 2.0 * ring.meters() * camera.scale)
      (Area.around(center, Vector { x: width, y: width }), center.x)
    }
    :outline(corners) => {
      spots = corners.map(corner => camera.spot_of(corner.place()))
      (xs, ys) = (spots.map(spot => spot.x).sorted(), spots.map(spot => spot.y).sorted())
      bounds = Area { left: xs[0], top: ys[0], right: xs[xs.size - 1], bottom: ys[ys.size - 1] }
      lowest = spots.filter(spot => spot.y >= bounds.bottom - line_height)
      (bounds, lowest.sum(spot => spot.x) / F64(lowest.size))
    }
  }
}

pub view Names() {
  <g class="map-names" font-size={lettering.font_size * camera.magnification}>
    for i, label in @labels key i {
      center = label.area.center()
      <text
        class="coat-{if label.track is some(track) { coat(track) } else { 0 }}"
        class.water-name={label.track is none}
        x={center.x.round_to(1)}
        y={center.y.round_to(1)}
      >
        {label.text}
      </text>
    }
  </g>
}
