// The times and the visits that follow from the waters and her settings.
import ../rules/herd { Track }
import ../rules/results
import ../rules/visits { Choice, Survey }
import ./bookmarks
import ./session
import ./shaping

// This is the slow part, so it's kept while only the tracks or the limits change.
live sites = shaping.in_effect.sites_of(session.recording.points)

pub live survey = Survey {
  recording: session.recording,
  sites: @sites,
  longest_gap: session.limits.longest_gap,
  settings: session.current.settings,
}

var asked_about: Track? = none

// Results shows all waters unless the one that she chose is still there.
pub live choice: Choice = shaping.in_effect.find(bookmarks.chosen)
pub live totals = results.totals(session.herd, session.paths, @survey, @choice)
pub live left_in_pile = results.left_in_pile(session.herd, session.paths, @survey, @choice)

// The animal whose visits are listed.
pub live listed: Track? = if @asked_about is some(track) and session.herd.is_animal(track) {
  track
} else {
  none
}

pub fn list_visits(track: Track?) { @asked_about = track }

task open_recording {
  restart on session.recording

  @asked_about = none
}
