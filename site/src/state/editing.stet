// The edits that she makes by hand. Each says in a notice what it did.
import widgets/toasts
import ../rules/herd { Herd, Track }
import ../rules/partners
import ../rules/study
import ../rules/warnings
import ../rules/wording
import ./playback
import ./selection
import ./session

pub live can_cut = selection.track is some(track)
  and partners.runs_through(session.recording, session.paths.get(track) else [], playback.frame)

pub fn swap_partners(track: Track) -> List<partners.SwapPartner> {
  slack = 3 * session.recording.beat()
  partners.to_swap(session.herd, session.paths, track, playback.frame, slack)
}

fn now() -> Text { wording.time_of(session.recording, playback.frame) }

pub fn cut() {
  track = selection.track else return
  var next = copy session.herd
  if next.cut(track, playback.frame) is none { return }
  apply(next, "Cut {session.label(track)} at {now()}. The rest is in the pile.")
}

pub fn swap(a: Track, b: Track) {
  var next = copy session.herd
  if not next.swap_tails(a, b, playback.frame) { return }
  apply(next, "Swapped the tails of {session.label(a)} and {session.label(b)} at {now()}.")
}

pub fn join(a: Track, b: Track) {
  var next = copy session.herd
  kept = next.join(a, b) else {
    toasts.show(
      "{session.label(a)} and {session.label(b)} are seen in the same frame, so they can't be one animal.",
      kind: :warning,
    )
    return
  }

  apply(next, "Joined {session.label(if kept == a { b } else { a })} to {session.label(kept)}.")
}

pub fn make_animal(track: Track) {
  var next = copy session.herd
  study.add_animal(edit next, track)
  session.commit_herd(next)
}

pub fn send_to_pile(track: Track) {
  var next = copy session.herd
  next.send_to_pile(track)
  apply(next, "{session.label(track)} has gone to the pile.")
}

pub fn rename(track: Track, name: Str) {
  var next = copy session.herd
  study.rename(edit next, track, name)
  session.commit_herd(next)
}

// Her own edit may go against her earlier rulings or the top speed. It stands, but she's told.
fn apply(take next: Herd, take notice: Text) {
  withdrawn = warnings.count_withdrawn(session.herd, next)
  is_too_fast = warnings.has_new_leap(session.herd, next, session.limits.top_speed, session.jitter)
  playback.pause()
  session.commit_herd(next)
  if withdrawn > 0 {
    notice.add(" That withdrew {withdrawn.with_noun("earlier ruling", "earlier rulings")}.")
  }

  if is_too_fast { notice.add(" The new step is faster than the top speed.") }
  toasts.show(notice, kind: if withdrawn > 0 or is_too_fast { :warning } else { :success })
}
