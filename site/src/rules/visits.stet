// An animal's visits to the waters, and the time that it spends at them.
import ./durations { LongestGap, Seconds, lasts_over, lasts_under }
import ./recording { PointId, Recording, Span }
import ./waters { Site }

pub data Settings { longest_break: Seconds = 0, shortest_visit: Seconds = 0 }

// All that a path's visits depend on. `sites` has the water that each point is at.
pub data Survey {
  recording: Frozen<Recording>,
  sites: List<Site>,
  longest_gap: LongestGap,
  settings: Settings,
}

// The one water that she's asking about, or none for them all.
pub type Choice = Size?

// `first` and `last` are positions in the path. `frames` leaves out the breaks, and `unseen` is the
// part of it for which the tracker had lost the animal.
pub data Visit { water: Size, first: Size, last: Size, frames: Int, unseen: Int }

// `frames` and `unseen` are the visits' own. `passing` and `left_out` are no part of them: those
// are the visits that were too short, and the gaps at a water that were too long.
pub data Stay { visits: List<Visit>, frames: Int, unseen: Int, passing: Int, left_out: Int }

pub fn Survey.stay(self, path: [PointId], choice: Choice) -> Stay {
  claim result.visits == @stops(path, choice).filter(stop => not @is_passing(stop))

  // No moment is in two visits, and its visits add up to its time at the water.
  claim are_apart(result.visits)
  claim result.frames == result.visits.sum(visit => visit.frames)
  claim result.unseen == result.visits.sum(visit => visit.unseen)
  claim result.frames + result.passing == @frames_counted(path, choice)
  claim result.left_out == @frames_left_out(path, choice)
  claim if @settings.shortest_visit == 0 and @is_in_order(path) {
    result.passing == 0
      and result.unseen == range_list(1, path.size).sum(i => @unseen(path, choice, i))
  }

  // Each step at a water is in a visit, or passing, or owned up to.
  claim result.frames + result.passing + result.left_out
    == range_list(1, path.size).sum(i => @step_at_water(path, choice, i))

  // All the time of an animal that never leaves is accounted for, and one that never comes gets
  // none.
  claim if path.size > 0 and every i in 1..path.size { @stays(path, choice, i) } {
    result.frames + result.passing + result.left_out
      == @frame(path, path.size - 1) - @frame(path, 0)
  }

  claim if every i in 0..path.size { @site(path, i) is none } {
    result.visits.is_empty()
      and result.frames == 0
      and result.unseen == 0
      and result.passing == 0
      and result.left_out == 0
  }

  // No moment is counted twice, so she's never told that an animal drank for longer than it was
  // tracked, less the time for which it was long lost, wherever that was.
  claim if @is_in_order(path) and path.size > 0 {
    0 <= result.unseen <= result.frames
      and 0 <= result.passing
      and result.frames + result.passing
        <= @frame(path, path.size - 1)
          - @frame(path, 0)
          - range_list(1, path.size).sum(i => @lost_part(@step(path, i)))
  }

  var stay = Stay {
    visits: [],
    frames: 0,
    unseen: 0,
    passing: 0,
    left_out: @left_out(path, choice),
  }

  proof adds_up(self, path, choice, path.size)

  stops = @stops(path, choice)
  for i, stop in stops {
    invariant stay.visits == stops[..i].filter(it => not @is_passing(it))
    invariant stay.frames + stay.passing == stops[..i].sum(it => it.frames)
    invariant if @is_in_order(path) {
      0 <= stay.unseen <= stay.frames
        and 0 <= stay.passing
        and if @settings.shortest_visit == 0 {
          stay.passing == 0 and stay.unseen == stops[..i].sum(it => it.unseen)
        }
    }

    if lasts_under(stop.frames, @settings.shortest_visit, @recording.rate) {
      stay.passing += stop.frames
    } else {
      stay.frames += stop.frames
      stay.unseen += stop.unseen
      stay.visits.push(stop)
    }
  }

  stay
}

// The runs, joined across their breaks. Each is a visit, unless it's only passing.
fn Survey.stops(self, path: [PointId], choice: Choice) -> List<Visit> {
  claim every stop in result { @is_stop(path, choice, stop) }
  claim every i in 1..result.size { not @are_one(path, result[i - 1], result[i]) }
  claim are_apart(result)
  claim if @is_in_order(path) {
    every stop in result { 0 <= stop.unseen <= stop.frames }
  }

  claim result.sum(stop => stop.frames) == @frames_counted(path, choice)
  claim result.sum(stop => stop.unseen)
    == range_list(1, path.size).sum(i => @unseen(path, choice, i))

  var stops = List<Visit>()
  var can_resume = false  // Whether the animal has been neither lost nor elsewhere since the last.
  for i in 1..path.size {
    invariant every stop in stops { stop.last < i and @is_stop(path, choice, stop) }
    invariant every k in 1..stops.size { not @are_one(path, stops[k - 1], stops[k]) }
    invariant are_apart(stops)
    invariant if @is_in_order(path) {
      every stop in stops { 0 <= stop.unseen <= stop.frames }
    }

    invariant stops.sum(stop => stop.frames) == range_list(1, i).sum(j => @counted(path, choice, j))
    invariant stops.sum(stop => stop.unseen) == range_list(1, i).sum(j => @unseen(path, choice, j))
    invariant if stops.last() is some(stop) {
      can_resume == @keeps_near(path, stop.water, stop.last, i - 1)
        and @is_break(path, choice, stop.last, i - 1)
    } else {
      not can_resume
    }

    frames = @frames_between(path, i - 1, i)
    is_lost = @is_too_long(frames)
    if is_lost
        or (can_resume and @sites[path[i]] is some(here) and here != stops[stops.size - 1].water) {
      can_resume = false
    }

    water = @water_of_step(path, i, choice) else continue
    if is_lost { continue }
    unseen = if @recording.is_gap(frames) { frames - @recording.stride } else { 0 }
    prove frames == @counted(path, choice, i) and unseen == @unseen(path, choice, i)
    if can_resume and @is_short_break(@frames_between(path, stops[stops.size - 1].last, i - 1)) {
      stop = stops.pop() else panic("there's one to resume")
      proof skips_a_break(self, path, choice, stop.first, stop.last, i - 1)
      longer = Visit { ..stop, last: i, frames: stop.frames + frames, unseen: stop.unseen + unseen }
      prove @is_stop(path, choice, longer)
      stops.push(longer)
    } else {
      begun = Visit { water, first: i - 1, last: i, frames, unseen }
      prove @is_stop(path, choice, begun)
      stops.push(begun)
    }

    can_resume = true
  }

  stops
}

fn Survey.left_out(self, path: [PointId], choice: Choice) -> Int {
  claim result == @frames_left_out(path, choice)

  var total = 0
  for i in 1..path.size {
    invariant total == range_list(1, i).sum(j => @lost_part(@step_at_water(path, choice, j)))

    frames = @frames_between(path, i - 1, i)
    if @water_of_step(path, i, choice) is not none and @is_too_long(frames) { total += frames }
  }

  total
}

// The water at which the step to a path's ith point both begins and ends, if she's asking about it.
fn Survey.water_of_step(self, path: [PointId], i: Size, choice: Choice) -> Size? {
  water = try @sites[path[i]]
  if @sites[path[i - 1]] == water and (choice is none or choice == water) { water } else { none }
}

fn Survey.frames_between(self, path: [PointId], from: Size, to: Size) -> Int {
  @recording.points[path[to]].frame - @recording.points[path[from]].frame
}

// A step that missed no sighting is never too long, however rare the sightings are.
fn Survey.is_too_long(self, frames: Int) -> Bool {
  @recording.is_gap(frames) and lasts_over(frames, @longest_gap, @recording.rate)
}

fn Survey.is_short_break(self, frames: Int) -> Bool {
  not lasts_over(frames, @settings.longest_break, @recording.rate)
}

// Whether the animal may have come sooner, or left later, than it was seen to.
pub fn Survey.is_cut_short(self, path: [PointId], visit: Visit) -> Bool {
  require visit.first < visit.last < path.size
  claim result
    == ([visit.first, visit.last].any(end => end == 0 or end == path.size - 1)
      or @is_lost(@step(path, visit.first))
      or @is_lost(@step(path, visit.last + 1)))

  visit.first == 0
    or visit.last == path.size - 1
    or @is_too_long(@frames_between(path, visit.first - 1, visit.first))
    or @is_too_long(@frames_between(path, visit.last, visit.last + 1))
}

// The runs that make up a path's visits, which are its time at the water.
pub fn Survey.runs(self, path: [PointId]) -> List<Span> {
  var spans = List<Span>()
  for visit in @stay(path, none).visits {
    for i in visit.first + 1..=visit.last {
      if @water_of_step(path, i, none) is none { continue }
      step = @recording.span_of(path[i - 1..=i])
      if edit spans.last() is some(run) and run.last == step.first {
        run.last = step.last
      } else {
        spans.push(step)
      }
    }
  }

  spans
}

spec fn are_apart(visits: [Visit]) -> Bool {
  every later in 0..visits.size {
    every earlier in 0..later { visits[earlier].last < visits[later].first }
  }
}

// It begins and ends with a counted step at its water, has the time of the counted steps between,
// and has no break that's too long.
spec fn Survey.is_stop(self, path: [PointId], choice: Choice, stop: Visit) -> Bool {
  stop.first < stop.last < path.size
    and @counts(path, choice, stop.first + 1)
    and @counts(path, choice, stop.last)
    and @site(path, stop.first) == stop.water
    and @keeps_near(path, stop.water, stop.first, stop.last)
    and stop.frames == range_list(stop.first + 1, stop.last + 1).sum(i => @counted(path, choice, i))
    and stop.unseen == range_list(stop.first + 1, stop.last + 1).sum(i => @unseen(path, choice, i))
    and @has_short_breaks(path, choice, stop.first, stop.last)
}

spec fn Survey.has_short_breaks(
  self,
  path: [PointId],
  choice: Choice,
  first: Int,
  last: Int,
) -> Bool {
  every to in first..last {
    every from in first + 1..to {
      if @counts(path, choice, from)
          and @is_break(path, choice, from, to)
          and @counts(path, choice, to + 1) {
        @is_within_break(path, from, to)
      }
    }
  }
}

// Whether two stops ought to have been joined.
spec fn Survey.are_one(self, path: [PointId], earlier: Visit, later: Visit) -> Bool {
  earlier.water == later.water
    and @keeps_near(path, earlier.water, earlier.last, later.first)
    and @is_within_break(path, earlier.last, later.first)
}

// Between these points, the animal is neither sighted at another water nor long lost.
spec fn Survey.keeps_near(self, path: [PointId], water: Size, from: Int, to: Int) -> Bool {
  every i in from + 1..=to {
    (@site(path, i) else water) == water and not @is_lost(@step(path, i))
  }
}

spec fn Survey.is_break(self, path: [PointId], choice: Choice, from: Int, to: Int) -> Bool {
  every i in from + 1..=to { not @counts(path, choice, i) }
}

spec fn Survey.is_within_break(self, path: [PointId], from: Int, to: Int) -> Bool {
  (@frame(path, to) - @frame(path, from)) * 1_000_000
    <= @settings.longest_break.units * @recording.rate.units
}

spec fn Survey.is_passing(self, stop: Visit) -> Bool {
  stop.frames * 1_000_000 < @settings.shortest_visit.units * @recording.rate.units
}

spec fn Survey.frame(self, path: [PointId], i: Int) -> Int {
  id = path.get(i) else return 0
  point = @recording.points.get(id) else return 0
  point.frame
}

spec fn Survey.site(self, path: [PointId], i: Int) -> Site {
  id = path.get(i) else return none
  @sites.get(id) else none
}

// The length of the step to a path's ith point.
spec fn Survey.step(self, path: [PointId], i: Int) -> Int { @frame(path, i) - @frame(path, i - 1) }

// Whether both ends of that step are at one water, and it's one that she's asking about.
spec fn Survey.stays(self, path: [PointId], choice: Choice, i: Int) -> Bool {
  @site(path, i - 1) is some(water) and @site(path, i) == water and (choice else water) == water
}

spec fn Survey.step_at_water(self, path: [PointId], choice: Choice, i: Int) -> Int {
  if @stays(path, choice, i) { @step(path, i) } else { 0 }
}

// Whether a step missed a sighting and is over the longest gap. The rate and her limits are all
// kept in thousandths.
spec fn Survey.is_lost(self, frames: Int) -> Bool {
  frames * 1_000_000 > @longest_gap.units * @recording.rate.units and @unseen_part(frames) != 0
}

spec fn Survey.lost_part(self, frames: Int) -> Int {
  if @is_lost(frames) { frames } else { 0 }
}

// A step of over one and a half strides is a gap, and all but one stride of it is unseen.
spec fn Survey.unseen_part(self, frames: Int) -> Int {
  if 2 * frames > 3 * @recording.stride { frames - @recording.stride } else { 0 }
}

spec fn Survey.counts(self, path: [PointId], choice: Choice, i: Int) -> Bool {
  @stays(path, choice, i) and not @is_lost(@step(path, i))
}

spec fn Survey.counted(self, path: [PointId], choice: Choice, i: Int) -> Int {
  if @counts(path, choice, i) { @step(path, i) } else { 0 }
}

spec fn Survey.unseen(self, path: [PointId], choice: Choice, i: Int) -> Int {
  @unseen_part(@counted(path, choice, i))
}

// The time at the water and the passing time, together.
pub spec fn Survey.frames_counted(self, path: [PointId], choice: Choice) -> Int {
  range_list(1, path.size).sum(i => @counted(path, choice, i))
}

spec fn Survey.frames_left_out(self, path: [PointId], choice: Choice) -> Int {
  range_list(1, path.size).sum(i => @lost_part(@step_at_water(path, choice, i)))
}

spec fn Survey.is_in_order(self, path: [PointId]) -> Bool {
  every i in 0..path.size {
    path[i] < @recording.points.size and (i == 0 or path[i - 1] < path[i])
  }
}

// A break adds nothing to a visit's times.
proof fn skips_a_break(
  survey: Survey,
  path: [PointId],
  choice: Choice,
  first: Int,
  from: Int,
  to: Int,
) {
  require 0 <= first <= from <= to and survey.is_break(path, choice, from, to)
  claim range_list(first + 1, to + 1).sum(i => survey.counted(path, choice, i))
    == range_list(first + 1, from + 1).sum(i => survey.counted(path, choice, i))
  claim range_list(first + 1, to + 1).sum(i => survey.unseen(path, choice, i))
    == range_list(first + 1, from + 1).sum(i => survey.unseen(path, choice, i))
  decreases to - from

  if from < to { skips_a_break(survey, path, choice, first, from, to - 1) }
}

// The steps among a path's first points add up to the time between its ends.
proof fn adds_up(survey: Survey, path: [PointId], choice: Choice, points: Int) {
  require 0 <= points <= path.size

  spec tracked = survey.frame(path, points - 1) - survey.frame(path, 0)
  claim if points > 0 and every i in 1..points { survey.stays(path, choice, i) } {
    range_list(1, points).sum(i => survey.step_at_water(path, choice, i)) == tracked
  }

  claim if points > 0 and survey.is_in_order(path) {
    range_list(1, points).sum(i => survey.counted(path, choice, i))
      <= tracked - range_list(1, points).sum(i => survey.lost_part(survey.step(path, i)))
  }

  decreases points

  if points > 1 { adds_up(survey, path, choice, points - 1) }
}
