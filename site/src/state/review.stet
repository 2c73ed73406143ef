// The page's proposals, and the one that she's looking at.
import widgets/toasts
import ../rules/crossings
import ../rules/herd { Herd, Join, Track }
import ../rules/proposals
import ../rules/speed { is_reachable }
import ../rules/study { Study }
import ./camera
import ./playback
import ./selection
import ./session

pub type Panel = joins | crossings | waters | results

const points_per_batch = 20_000_000

pub var percent_accepted = 0
pub var panel = Panel.joins

// A question is known by the steps that it's about: a proposal's join, or a crossing's two steps.
var asked: List<Join> = []

// The doubtful ones come first, and then those that would make a lane longer.
pub live joins = proposals.propose(session.herd, session.limits)
  .sorted_by(proposal => (proposal.verdict() == :clear, not extends_a_lane(proposal.join)))

pub live clear_count = @joins.count(proposal => proposal.verdict() == :clear)
pub live open_join = @joins.first_where(it => @asked == [it.join])

pub live doubtful_crossings =
  crossings.doubtful(session.herd, session.paths, session.limits.top_speed)

pub live open_crossing = @doubtful_crossings.first_where(it => @asked == [it.a, it.b])

// The rules are proved for whatever limit they're given, so these check that they were given hers.
tested claim @joins.all(proposal => keeps_to_her_speed(session.current, proposal.join))
tested claim @joins.all(proposal => keeps_to_her_gap(session.current, proposal.join))

tested claim @doubtful_crossings.all(
  crossing => crossing.swapped().all(join => keeps_to_her_speed(session.current, join))
)

fn keeps_to_her_speed(study: Study, join: Join) -> Bool {
  (from, to) = (study.herd.point(join.from), study.herd.point(join.to))
  is_reachable(from, to, study.herd.recording.rate, study.limits.top_speed)
}

// The rate and the longest gap are both kept in thousandths.
fn keeps_to_her_gap(study: Study, join: Join) -> Bool {
  frames = study.herd.point(join.to).frame - study.herd.point(join.from).frame
  frames * 1_000_000 <= study.limits.longest_gap.units * study.herd.recording.rate.units
}

fn extends_a_lane(join: Join) -> Bool {
  [join.from, join.to].any(id => session.herd.is_animal(session.herd.tracks[id]))
}

// The questions that the open panel lists.
live queue: List<List<Join>> = match @panel {
  :joins => @joins.map(it => [it.join].list())
  :crossings => @doubtful_crossings.map(it => [it.a, it.b].list())
  :waters | :results => []
}

// This is none if no question is open, as when an edit or an Undo has done away with it.
pub live place = @queue.find(@asked)

pub fn is_about(track: Track) -> Bool {
  @place is not none
    and @asked.any(step => [step.from, step.to].any(id => session.herd.tracks[id] == track))
}

pub fn show_panel(chosen: Panel) {
  close()
  @panel = chosen
}

// Takes the map and the playhead to a question.
pub fn ask(take steps: List<Join>) {
  join = copy steps[0]
  @asked = steps
  (from, to) = (session.herd.point(join.from), session.herd.point(join.to))
  meters = 1.5 * from.place().distance_to(to.place()) + 3.5 * session.recording.brisk_walk()
  camera.look_at((from.place() + to.place()) / 2.0, meters)
  playback.seek(from.frame)
  selection.clear()
}

pub fn close() {
  if not @asked.is_empty() { camera.show_all() }
  @asked = []
}

// Goes on to the next in the list, or to the first.
pub fn skip() {
  next = if @place is some(place) { place + 1 } else { 0 }
  if (@queue.get(next) else @queue.first()) is some(steps) { ask(steps) }
}

// Plays the moments round the open proposal.
pub fn watch() {
  join = @queue[@place else return][0]
  margin = 2 * session.recording.beat()
  playback.play_between(
    session.herd.point(join.from).frame - margin,
    session.herd.point(join.to).frame + margin,
  )
}

// Takes or refuses the open proposal, and opens the next.
pub fn answer(is_yes: Bool) {
  // An edit by hand would withdraw the rulings in its way, so a proposal mustn't be taken as one.
  claim never uses Herd.join except [proposals.accept]
  claim never uses Herd.swap_tails except [crossings.swap]

  answered = copy (@place else return)
  var next = copy session.herd, is_doubtful_join = false
  top_speed = session.limits.top_speed
  if @open_join is some(proposal) {
    is_doubtful_join = proposal.verdict() != :clear
    if is_yes {
      proposals.accept(edit next, proposal.join, top_speed)
    } else {
      next.forbid(proposal.join)
    }
  } else if @open_crossing is some(crossing) {
    if is_yes {
      crossings.swap(edit next, crossing, top_speed)
    } else {
      crossings.keep(edit next, crossing)
    }
  }

  session.commit_herd(next)

  // Going through the doubtful joins doesn't run on into the clear ones.
  ask_near(answered, @queue.size - (if is_doubtful_join { @clear_count } else { 0 }))
}

// Opens the one that has moved up into a place, or the first, among the list's first `count`.
fn ask_near(index: Size, count: Int) {
  if count == 0 {
    close()
  } else {
    ask(@queue[if index < count { index } else { 0 }])
  }
}

// Each join goes over every point, so thousands of them in a long recording take a while. They're
// made on a copy, in batches between which the page stays alive.
pub action accept_clear() {
  skip if running

  claim never uses Herd.join except [proposals.accept]

  @percent_accepted = 0
  before = copy session.current
  clear = @joins.filter(proposal => proposal.verdict() == :clear)
  batch = points_per_batch.ceil_div(before.herd.tracks.size)
  var next = copy before.herd, made = 0
  for i, proposal in clear {
    if proposals.accept(edit next, proposal.join, before.limits.top_speed) { made += 1 }
    if (i + 1) % batch != 0 { continue }
    @percent_accepted = 100 * i / clear.size
    await sleep(1ms)
    if session.current != before {
      return toasts.show(
        "No joins were made, because you changed something meanwhile.",
        kind: :warning,
      )
    }
  }

  session.commit_herd(next)
  toasts.show("Made {made.with_noun("join", "joins")}.", kind: :success)
}

pub fn allow(join: Join) {
  var next = copy session.herd
  next.allow(join)
  session.commit_herd(next)
}

task open_recording {
  restart on session.recording

  @asked = []
}
