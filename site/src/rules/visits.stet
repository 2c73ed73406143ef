// An animal's visits to the waters, and the time that it spends at them.
import ./proposals { LongestGap }
import ./recording { PointId, Recording, Span, Thousandths }
import ./waters { Site }

pub type Seconds = Thousandths where 0 <= it <= 86_400, "Give from 0 to 86,400 seconds."

pub data Settings { longest_break: Seconds = 0, shortest_visit: Seconds = 0 }

// All that a path's visits depend on. `sites` has the water that each point is at.
pub data Survey {
  recording: Frozen<Recording>,
  sites: List<Site>,
  longest_gap: LongestGap,
  settings: Settings,
}

// The one water that she's asking about, or none for them all.
pub type Choice = Size?

// `first` and `last` are positions in the path. `frames` leaves out the breaks, and `unseen` is the
// part of it for which the tracker had lost the animal.
pub data Visit { water: Size, first: Size, last: Size, frames: Int = 0, unseen: Int = 0 }

// `frames` and `unseen` are the visits' own. `passing` and `left_out` are no part of them: those
// are the visits that were too short, and the gaps at a water that were too long.
pub data Stay { visits: List<Visit>, frames: Int, unseen: Int, passing: Int, left_out: Int }

pub fn Survey.stay(self, path: [PointId], choice: Choice) -> Stay {
  var stay = Stay {
    visits: [],
    frames: 0,
    unseen: 0,
    passing: 0,
    left_out: @left_out(path, choice),
  }

  for stop in @stops(path, choice) {
    if stop.frames * 1_000_000 < @settings.shortest_visit.units * @recording.rate.units {
      stay.passing += stop.frames
    } else {
      stay.frames += stop.frames
      stay.unseen += stop.unseen
      stay.visits.push(stop)
    }
  }

  stay
}

// The runs, joined across their breaks. Each is a visit, unless it's only passing.
fn Survey.stops(self, path: [PointId], choice: Choice) -> List<Visit> {
  var stops = List<Visit>()
  var can_resume = false  // Whether the animal has been neither lost nor elsewhere since the last.
  for i in 1..path.size {
    frames = @frames_between(path, i - 1, i)
    is_lost = @is_too_long(frames)
    if is_lost
        or (can_resume and @sites[path[i]] is some(here) and here != stops[stops.size - 1].water) {
      can_resume = false
    }

    water = @water_of_step(path, i, choice) else continue
    if is_lost { continue }
    if not (can_resume
        and @is_short_break(@frames_between(path, stops[stops.size - 1].last, i - 1))) {
      stops.push(Visit { water, first: i - 1, last: i })
    }

    edit stop = stops[stops.size - 1]
    stop.last = i
    stop.frames += frames
    if @recording.is_gap(frames) { stop.unseen += frames - @recording.stride }
    can_resume = true
  }

  stops
}

fn Survey.left_out(self, path: [PointId], choice: Choice) -> Int {
  var total = 0
  for i in 1..path.size {
    frames = @frames_between(path, i - 1, i)
    if @water_of_step(path, i, choice) is not none and @is_too_long(frames) { total += frames }
  }

  total
}

// The water at which the step to a path's ith point both begins and ends, if she's asking about it.
fn Survey.water_of_step(self, path: [PointId], i: Size, choice: Choice) -> Size? {
  water = try @sites[path[i]]
  if @sites[path[i - 1]] == water and (choice is none or choice == water) { water } else { none }
}

fn Survey.frames_between(self, path: [PointId], from: Size, to: Size) -> Int {
  @recording.points[path[to]].frame - @recording.points[path[from]].frame
}

// A step that missed no sighting is never too long, however rare the sightings are.
fn Survey.is_too_long(self, frames: Int) -> Bool {
  @recording.is_gap(frames) and frames > @longest_gap.units * @recording.rate.units / 1_000_000
}

fn Survey.is_short_break(self, frames: Int) -> Bool {
  frames <= @settings.longest_break.units * @recording.rate.units / 1_000_000
}

// Whether the animal may have come sooner, or left later, than it was seen to.
pub fn Survey.is_cut_short(self, path: [PointId], visit: Visit) -> Bool {
  visit.first == 0
    or visit.last == path.size - 1
    or @is_too_long(@frames_between(path, visit.first - 1, visit.first))
    or @is_too_long(@frames_between(path, visit.last, visit.last + 1))
}

// The runs that make up a path's visits, which are its time at the water.
pub fn Survey.runs(self, path: [PointId]) -> List<Span> {
  var spans = List<Span>()
  for visit in @stay(path, none).visits {
    for i in visit.first + 1..=visit.last {
      if @water_of_step(path, i, none) is none { continue }
      step = @recording.span_of(path[i - 1..=i])
      if edit spans.last() is some(run) and run.last == step.first {
        run.last = step.last
      } else {
        spans.push(step)
      }
    }
  }

  spans
}
