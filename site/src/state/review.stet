// The page's proposals, and the one that she's looking at.
import widgets/toasts
import ../rules/herd { Join, Track }
import ../rules/proposals { Limits, LongestGap }
import ../rules/recording { PointId, thousandths }
import ../rules/speed { TopSpeed }
import ../rules/study { Study }
import ./camera
import ./playback
import ./selection
import ./session

pub type Panel = joins | crossings

pub var panel = Panel.joins

// A proposal is known by its join, and a crossing by its first step.
var asked: Join? = none

// The doubtful ones come first, and then those that would make a lane longer.
pub live joins = proposals.propose(session.herd, session.limits)
  .sorted_by(proposal => (proposal.verdict() == :clear, not extends_a_lane(proposal.join)))

pub live clear_count = @joins.count(proposal => proposal.verdict() == :clear)
pub live open_join = @joins.first_where(it => @panel == :joins and @asked == it.join)

fn extends_a_lane(join: Join) -> Bool {
  [join.from, join.to].any(id => session.herd.is_animal(session.herd.tracks[id]))
}

// The steps that the open panel lists.
live queue = @joins.map(proposal => proposal.join)
pub live place = @queue.find_where(join => @asked == join)

// The points that the open proposal is about.
pub live ends: List<PointId> = if @open_join is some(it) { [it.join.from, it.join.to] } else { [] }

pub fn is_about(track: Track) -> Bool { @ends.any(id => session.herd.tracks[id] == track) }

pub fn show_panel(chosen: Panel) {
  close()
  @panel = chosen
}

// Takes the map and the playhead to a join.
pub fn ask(join: Join) {
  @asked = join
  (from, to) = (session.herd.point(join.from), session.herd.point(join.to))
  context =
    7.0 * F64(session.recording.pace) / 1000.0 * session.recording.seconds(session.recording.beat())
  camera.look_at((from.place() + to.place()) / 2.0, from.place().distance_to(to.place()) + context)
  playback.seek(from.frame)
  selection.clear()
}

pub fn close() {
  if @asked is not none { camera.show_all() }
  @asked = none
}

// Goes on to the next in the list, or to the first.
pub fn skip() {
  next = if @place is some(place) { place + 1 } else { 0 }
  if (@queue.get(next) else @queue.first()) is some(join) { ask(join) }
}

// Plays the moments round the open proposal.
pub fn watch() {
  join = @queue.get(@place else return) else return
  margin = 2 * session.recording.beat()
  playback.play_between(
    session.herd.point(join.from).frame - margin,
    session.herd.point(join.to).frame + margin,
  )
}

pub fn answer_join(is_same: Bool) {
  proposal = copy (@open_join else return)
  answered = @place else return
  var next = copy session.herd
  if is_same {
    proposals.accept(edit next, proposal.join, session.limits.top_speed)
  } else {
    next.forbid(proposal.join)
  }

  session.commit_herd(next)

  // Going through the doubtful joins doesn't run on into the clear ones.
  left = if proposal.verdict() == :clear { @joins.size } else { @joins.size - @clear_count }
  ask_near(answered, left)
}

// Opens the one that has moved up into a place, or the first, among the list's first `count`.
fn ask_near(index: Size, count: Int) {
  if count == 0 {
    close()
  } else {
    ask(@queue[if index < count { index } else { 0 }])
  }
}

pub fn accept_clear() {
  var next = copy session.herd, count = 0
  for proposal in @joins {
    if proposal.verdict() != :clear { continue }
    if proposals.accept(edit next, proposal.join, session.limits.top_speed) { count += 1 }
  }

  session.commit_herd(next)
  toasts.show("Made {count.with_noun("join", "joins")}.", kind: :success)
}

pub fn allow(join: Join) {
  var next = copy session.herd
  next.allow(join)
  session.commit_herd(next)
}

pub fn set_top_speed(typed: F64) {
  top_speed = TopSpeed.of(thousandths(typed))
    else return toasts.show("The top speed has to be from 0.001 to 1,000.", kind: :warning)
  session.commit(Study { ..session.current, limits: Limits { ..session.limits, top_speed } })
}

pub fn set_longest_gap(typed: F64) {
  longest_gap = LongestGap.of(thousandths(typed))
    else return toasts.show("The longest gap has to be from 0.001 to 86,400.", kind: :warning)
  session.commit(Study { ..session.current, limits: Limits { ..session.limits, longest_gap } })
}

task open_recording {
  restart on session.recording

  @asked = none
}
