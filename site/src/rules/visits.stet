// An animal's visits to the waters, and the time that it spends at them.
import ./proposals { LongestGap }
import ./recording { PointId, Recording, Span, Thousandths }
import ./waters { Site }

pub type Seconds = Thousandths where 0 <= it <= 86_400, "Give from 0 to 86,400 seconds."

pub data Settings { longest_break: Seconds = 0, shortest_visit: Seconds = 0 }

// All that a path's visits depend on. `sites` has the water that each point is at.
pub data Survey {
  recording: Frozen<Recording>,
  sites: List<Site>,
  longest_gap: LongestGap,
  settings: Settings,
}

// The one water that she's asking about, or none for them all.
pub type Choice = Size?

// `first` and `last` are positions in the path. `frames` leaves out the breaks, and `unseen` is the
// part of it for which the tracker had lost the animal.
pub data Visit { water: Size, first: Size, last: Size, frames: Int = 0, unseen: Int = 0 }

// `frames` and `unseen` are the visits' own. `passing` and `left_out` are no part of them: those
// are the visits that were too short, and the gaps at a water that were too long.
pub data Stay { visits: List<Visit>, frames: Int, unseen: Int, passing: Int, left_out: Int }

pub fn Survey.stay(self, path: [PointId], choice: Choice) -> Stay {
  // Its visits add up to its time at the water.
  claim result.frames == result.visits.sum(visit => visit.frames)
  claim result.unseen == result.visits.sum(visit => visit.unseen)
  claim result.frames + result.passing == @frames_counted(path, choice)
  claim result.left_out == @frames_left_out(path, choice)
  claim if @settings.shortest_visit == 0 and @is_in_order(path) {
    result.passing == 0
      and result.unseen == range_list(1, path.size).sum(i => @unseen(path, choice, i))
  }

  // Each step at a water is in a visit, or passing, or owned up to.
  claim result.frames + result.passing + result.left_out
    == range_list(1, path.size).sum(i => @step_at_water(path, choice, i))

  // All the time of an animal that never leaves is accounted for, and one that never comes gets
  // none.
  claim if path.size > 0 and every i in 1..path.size { @stays(path, choice, i) } {
    result.frames + result.passing + result.left_out
      == @frame(path, path.size - 1) - @frame(path, 0)
  }

  claim if every i in 0..path.size { @site(path, i) is none } {
    result.visits.is_empty()
      and result.frames == 0
      and result.unseen == 0
      and result.passing == 0
      and result.left_out == 0
  }

  // No moment is counted twice, so she's never told that an animal drank for longer than it was
  // tracked, less the time for which it was long lost, wherever that was.
  claim if @is_in_order(path) and path.size > 0 {
    0 <= result.unseen <= result.frames
      and 0 <= result.passing
      and result.frames + result.passing
        <= @frame(path, path.size - 1)
          - @frame(path, 0)
          - range_list(1, path.size).sum(i => @lost_part(@step(path, i)))
  }

  var stay = Stay {
    visits: [],
    frames: 0,
    unseen: 0,
    passing: 0,
    left_out: @left_out(path, choice),
  }

  for stop in @stops(path, choice) {
    if stop.frames * 1_000_000 < @settings.shortest_visit.units * @recording.rate.units {
      stay.passing += stop.frames
    } else {
      stay.frames += stop.frames
      stay.unseen += stop.unseen
      stay.visits.push(stop)
    }
  }

  stay
}

// The runs, joined across their breaks. Each is a visit, unless it's only passing.
fn Survey.stops(self, path: [PointId], choice: Choice) -> List<Visit> {
  var stops = List<Visit>()
  var can_resume = false  // Whether the animal has been neither lost nor elsewhere since the last.
  for i in 1..path.size {
    frames = @frames_between(path, i - 1, i)
    is_lost = @is_too_long(frames)
    if is_lost
        or (can_resume and @sites[path[i]] is some(here) and here != stops[stops.size - 1].water) {
      can_resume = false
    }

    water = @water_of_step(path, i, choice) else continue
    if is_lost { continue }
    if not (can_resume
        and @is_short_break(@frames_between(path, stops[stops.size - 1].last, i - 1))) {
      stops.push(Visit { water, first: i - 1, last: i })
    }

    edit stop = stops[stops.size - 1]
    stop.last = i
    stop.frames += frames
    if @recording.is_gap(frames) { stop.unseen += frames - @recording.stride }
    can_resume = true
  }

  stops
}

fn Survey.left_out(self, path: [PointId], choice: Choice) -> Int {
  var total = 0
  for i in 1..path.size {
    frames = @frames_between(path, i - 1, i)
    if @water_of_step(path, i, choice) is not none and @is_too_long(frames) { total += frames }
  }

  total
}

// The water at which the step to a path's ith point both begins and ends, if she's asking about it.
fn Survey.water_of_step(self, path: [PointId], i: Size, choice: Choice) -> Size? {
  water = try @sites[path[i]]
  if @sites[path[i - 1]] == water and (choice is none or choice == water) { water } else { none }
}

fn Survey.frames_between(self, path: [PointId], from: Size, to: Size) -> Int {
  @recording.points[path[to]].frame - @recording.points[path[from]].frame
}

// A step that missed no sighting is never too long, however rare the sightings are.
fn Survey.is_too_long(self, frames: Int) -> Bool {
  @recording.is_gap(frames) and frames > @longest_gap.units * @recording.rate.units / 1_000_000
}

fn Survey.is_short_break(self, frames: Int) -> Bool {
  frames <= @settings.longest_break.units * @recording.rate.units / 1_000_000
}

// Whether the animal may have come sooner, or left later, than it was seen to.
pub fn Survey.is_cut_short(self, path: [PointId], visit: Visit) -> Bool {
  visit.first == 0
    or visit.last == path.size - 1
    or @is_too_long(@frames_between(path, visit.first - 1, visit.first))
    or @is_too_long(@frames_between(path, visit.last, visit.last + 1))
}

// The runs that make up a path's visits, which are its time at the water.
pub fn Survey.runs(self, path: [PointId]) -> List<Span> {
  var spans = List<Span>()
  for visit in @stay(path, none).visits {
    for i in visit.first + 1..=visit.last {
      if @water_of_step(path, i, none) is none { continue }
      step = @recording.span_of(path[i - 1..=i])
      if edit spans.last() is some(run) and run.last == step.first {
        run.last = step.last
      } else {
        spans.push(step)
      }
    }
  }

  spans
}

spec fn Survey.frame(self, path: [PointId], i: Int) -> Int {
  id = path.get(i) else return 0
  point = @recording.points.get(id) else return 0
  point.frame
}

spec fn Survey.site(self, path: [PointId], i: Int) -> Site {
  id = path.get(i) else return none
  @sites.get(id) else none
}

// The length of the step to a path's ith point.
spec fn Survey.step(self, path: [PointId], i: Int) -> Int { @frame(path, i) - @frame(path, i - 1) }

// Whether both ends of that step are at one water, and it's one that she's asking about.
spec fn Survey.stays(self, path: [PointId], choice: Choice, i: Int) -> Bool {
  @site(path, i - 1) is some(water) and @site(path, i) == water and (choice else water) == water
}

spec fn Survey.step_at_water(self, path: [PointId], choice: Choice, i: Int) -> Int {
  if @stays(path, choice, i) { @step(path, i) } else { 0 }
}

// Whether a step missed a sighting and is over the longest gap. The rate and her limits are all
// kept in thousandths.
spec fn Survey.is_lost(self, frames: Int) -> Bool {
  frames * 1_000_000 > @longest_gap.units * @recording.rate.units and @unseen_part(frames) != 0
}

spec fn Survey.lost_part(self, frames: Int) -> Int {
  if @is_lost(frames) { frames } else { 0 }
}

// A step of over one and a half strides is a gap, and all but one stride of it is unseen.
spec fn Survey.unseen_part(self, frames: Int) -> Int {
  if 2 * frames > 3 * @recording.stride { frames - @recording.stride } else { 0 }
}

spec fn Survey.counts(self, path: [PointId], choice: Choice, i: Int) -> Bool {
  @stays(path, choice, i) and not @is_lost(@step(path, i))
}

spec fn Survey.counted(self, path: [PointId], choice: Choice, i: Int) -> Int {
  if @counts(path, choice, i) { @step(path, i) } else { 0 }
}

spec fn Survey.unseen(self, path: [PointId], choice: Choice, i: Int) -> Int {
  @unseen_part(@counted(path, choice, i))
}

// The time at the water and the passing time, together.
pub spec fn Survey.frames_counted(self, path: [PointId], choice: Choice) -> Int {
  range_list(1, path.size).sum(i => @counted(path, choice, i))
}

spec fn Survey.frames_left_out(self, path: [PointId], choice: Choice) -> Int {
  range_list(1, path.size).sum(i => @lost_part(@step_at_water(path, choice, i)))
}

spec fn Survey.is_in_order(self, path: [PointId]) -> Bool {
  every i in 0..path.size {
    path[i] < @recording.points.size and (i == 0 or path[i - 1] < path[i])
  }
}
