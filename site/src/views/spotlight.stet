// Shows the open proposal on the map.
import ../rules/herd { Join }
import ../rules/recording { PointId }
import ../rules/replay
import ../state/camera
import ../state/review
import ../state/session
import ./coats { coat }

const beats_shown = 4

pub view Spotlight() {
  if review.open_join is some(proposal) {
    for i, rival in proposal.rivals key i {
      <g class="rival">
        <Stretch id={if rival.from == proposal.join.from { rival.to } else { rival.from }}/>
        <Link join={rival}/>
      </g>
    }
    <g class="proposed">
      <Stretch id={proposal.join.from}/>
      <Stretch id={proposal.join.to}/>
      <Link join={proposal.join}/>
    </g>
  }
}

// A track for a few beats on each side of one of its points.
view Stretch(id: PointId) {
  track = session.herd.tracks.get(id) else return
  (frame, reach) = (session.herd.point(id).frame, beats_shown * session.recording.beat())
  near = replay.between(session.recording, session.paths[track], frame - reach, frame + reach)

  <polyline
    class="stretch coat-{coat(track)}"
    points={camera.ground.line(session.recording, near)}
  />
}

view Link(join: Join) {
  if max(join.from, join.to) >= session.herd.tracks.size { return }
  <polyline class="link" points={camera.ground.line(session.recording, [join.from, join.to])}/>
  for id in [join.from, join.to] {
    <polyline class="dot" points={camera.ground.line(session.recording, [id, id])}/>
  }
}
