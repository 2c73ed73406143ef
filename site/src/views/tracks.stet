// The animals on the map, and the trails behind them.
import ../rules/herd { Track }
import ../rules/recording { PointId }
import ../rules/replay { Pose }
import ../rules/vector { Vector }
import ../rules/wording
import ../state/camera
import ../state/playback
import ../state/review
import ../state/selection
import ../state/session
import ./coats { coat }

const trail_beats = 8

pub data Figure { key track: Track, pose: Pose, label: Text }

// The tracks that are under way at the playhead.
pub live figures = session.paths.filter_map((track, path) => {
  pose =
    try (replay.pose_at(session.recording, path, playback.moment) else waiting_pose(track, path))
  Figure { track, pose, label: wording.label(session.herd, path[0]) }
})

// Both sides of the open proposal stay on the map, each as an outline while it's out of sight.
fn waiting_pose(track: Track, path: [PointId]) -> Pose? {
  if not review.is_about(track) { return none }
  span = session.recording.span_of(path)
  moment = playback.moment.clamp(F64(span.first), F64(span.last))
  Pose { ..try replay.pose_at(session.recording, path, moment), is_seen: false }
}

fn trail(figure: Figure) -> Text {
  path = session.paths.get(figure.track) else return ""
  from = playback.frame - trail_beats * session.recording.beat()
  recent = replay.between(session.recording, path, from, playback.frame)
  "{camera.ground.line(session.recording, recent)} {camera.ground.spot(figure.pose.place)}"
}

// Every track from end to end, faintly, with the selected one on top.
pub view WholePaths() {
  live ground = camera.ground

  for track, path in session.paths key track {
    <polyline class="whole coat-{coat(track)}" points={@ground.line(session.recording, path)}/>
  }
  if selection.track is some(track) and session.paths.get(track) is some(path) {
    <polyline class="chosen coat-{coat(track)}" points={@ground.line(session.recording, path)}/>
  }
}

// The track whose marker is nearest to a spot in the picture, if any is within `reach`.
pub fn track_near(spot: Vector, reach: F64) -> Track? {
  nearest = try @figures.min_by(figure => camera.spot_of(figure.pose.place).distance_to(spot))
  if camera.spot_of(nearest.pose.place).distance_to(spot) <= reach { nearest.track } else { none }
}

pub view Trails() {
  for figure in @figures {
    <polyline class="trail coat-{coat(figure.track)}" points={trail(figure)}/>
  }
}

pub view Markers() {
  for figure in @figures {
    spot = camera.spot_of(figure.pose.place)
    <g
      class="marker coat-{coat(figure.track)}"
      aria-label={figure.label}
      class.unseen={not figure.pose.is_seen}
      transform="translate({spot.x.round_to(1)} {spot.y.round_to(1)})"
    >
      <title>{figure.label}</title>
      <g class="sized" transform="scale({camera.magnification})">
        if selection.track == figure.track { <circle class="halo" r="17"/> }
        <Body degrees={figure.pose.degrees}/>
      </g>
    </g>
  }
}

// An animal from above, which faces right until it's turned.
view Body(degrees: F64) {
  <g transform="rotate({degrees.round()})">
    <path
      class="body"
      d="M -11 0 C -11 -6 -4 -5.2 1 -4.6 C 4 -4.4 5.5 -2.4 8 -2 L 8 -4.2 L 10 -2.2 C 16 -2 16 2 10 2.2 L 8 4.2 L 8 2 C 5.5 2.4 4 4.4 1 4.6 C -4 5.2 -11 6 -11 0 Z"
    />
    <path
      class="stripes"
      d="M -6.5 -3.4 q 1.6 3.4 0 6.8 M -2.8 -3.6 q 1.4 3.6 0 7.2 M 1 -3.2 q 1 3.2 0 6.4"
    />
  </g>
}
