// The study that's open, and what follows from it.
import extra/undo { History }
import ../rules/herd { Herd, Track }
import ../rules/paths { paths_of }
import ../rules/strips { strips_of }
import ../rules/study { Study }
import ../rules/wording
import ./bookmarks
import ./store

const most_undo_steps = 100

pub var current = Study.sample()
pub var history = History<Study>.new(most_undo_steps)

pub live herd = @current.herd
pub live recording = @current.herd.recording
pub live limits = @current.limits
pub live jitter = @current.jitter
pub live paths = paths_of(@herd)
pub live strips = strips_of(@herd, @paths, @limits.top_speed, @jitter)
pub live lanes = study.lanes(@herd).filter_map(track => @strips.get(track))
pub live pile = @strips.values().filter(strip => not @herd.is_animal(strip.track))
pub live pile_points = @pile.sum(strip => strip.points)

// Each track is shown once, in a lane or in the pile, and between them they have every point.
tested claim (@lanes + @pile).map(strip => strip.track).sorted()
  == Set.of(@herd.tracks).keys().sorted()

tested claim @lanes.sum(strip => strip.points) + @pile_points == @recording.points.size

pub fn label(track: Track) -> Text { wording.label(@herd, (@paths.get(track) else return "")[0]) }

// Every change that she makes comes through here, as one step to undo.
pub fn commit(take next: Study) {
  if next != @current { saving(() => @history.record(replace(edit @current, next))) }
}

pub fn commit_herd(take next: Herd) { commit(Study { ..@current, herd: next }) }

pub fn undo() {
  if @history.can_undo() { saving(() => @history.undo(edit @current)) }
}

pub fn redo() {
  if @history.can_redo() { saving(() => @history.redo(edit @current)) }
}

fn saving(change: fn()) {
  (earlier_recording, earlier_waters) = (copy @recording, copy @current.waters)
  change()
  bookmarks.follow(earlier_waters, @current.waters)
  store.save(@current, @recording != earlier_recording)
}

// Takes a study from an earlier visit or another tab. Undo mustn't reach back past it, or it would
// erase that work.
pub fn take_over(take stored: Study) {
  bookmarks.follow(@current.waters, stored.waters)
  @current = stored
  @history.clear()
}
