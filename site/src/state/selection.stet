// The track that she's working on.
import ../rules/herd { Track }
import ../rules/recording { PointId }
import ./session

// It's remembered by a point, so the selection follows a fragment into the track that it joins.
var anchor: PointId? = none

pub live track: Track? = if @anchor is some(id) { session.herd.tracks.get(id) } else { none }

pub fn select(chosen: Track) { @anchor = session.paths.get(chosen)?.first() }
pub fn clear() { @anchor = none }

task open_recording {
  restart on session.recording

  clear()
}
