// Shows the open proposal on the map.
import ../rules/herd { Join }
import ../rules/recording { PointId }
import ../rules/replay
import ../state/camera
import ../state/review
import ../state/session
import ./coats { coat }

const beats_shown = 3

pub view Spotlight() {
  if review.open_join is some(proposal) {
    for i, rival in proposal.rivals key i {
      <g class="rival">
        <Stretch id={if rival.from == proposal.join.from { rival.to } else { rival.from }}/>
        <Link join={rival}/>
      </g>
    }
    <g class="proposed">
      <Stretch id={proposal.join.from}/>
      <Stretch id={proposal.join.to}/>
      <Link join={proposal.join}/>
    </g>
  }
  if review.open_crossing is some(crossing) {
    <g class="proposed">
      <Stretch id={crossing.a.to}/>
      <Stretch id={crossing.b.to}/>
      <Swapped head={crossing.a.from} tail={crossing.b.to}/>
      <Swapped head={crossing.b.from} tail={crossing.a.to}/>
    </g>
  }
}

// The way that a track would go with another's tail.
view Swapped(head: PointId, tail: PointId) {
  live way = around(head).filter(id => id <= head) + around(tail).filter(id => id >= tail)

  <polyline class="swapped" points={camera.ground.line(session.recording, @way)}/>
}

// A track's points for a few beats on each side of one of them.
fn around(id: PointId) -> List<PointId> {
  (frame, reach) = (session.herd.point(id).frame, beats_shown * session.recording.beat())
  path = session.paths[session.herd.tracks[id]]
  replay.between(session.recording, path, frame - reach, frame + reach).list()
}

view Stretch(id: PointId) {
  <polyline
    class="stretch coat-{coat(session.herd.tracks[id])}"
    points={camera.ground.line(session.recording, around(id))}
  />
}

view Link(join: Join) {
  <polyline class="link" points={camera.ground.line(session.recording, [join.from, join.to])}/>
  for id in [join.from, join.to] {
    <polyline class="dot" points={camera.ground.line(session.recording, [id, id])}/>
  }
}
