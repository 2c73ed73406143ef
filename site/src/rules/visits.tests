import ./helpers { herd_of, in_ring, walk }
import ./paths { paths_of }
import ./point { Frame, FrameRate, Point }
import ./ring { Ring }

type Times { frames: Int = 0, unseen: Int = 0, left_out: Int = 0 }

fn times_and_runs(
  fragments: [List<Point>],
  longest_gap: LongestGap = 10,
) -> (Times, List<(Int, Int)>) {
  herd = herd_of(fragments)
  (survey, path) =
    (in_ring(herd, Ring { x: 10_000, y: 0, radius: 5000 }, longest_gap), paths_of(herd)[0])
  stay = survey.stay(path, none)
  (
    Times { frames: stay.frames, unseen: stay.unseen, left_out: stay.left_out },
    survey.runs(path).map(it => (Int(it.first), Int(it.last))),
  )
}

test "an animal that walks through and back visits twice" {
  there_and_back = [walk("a", 0, 20, 0.0, 0.0, dx: 1.0), walk("a", 21, 28, 19.0, 0.0, dx: -1.0)]
  expect times_and_runs(there_and_back) == (Times { frames: 13 }, [(5, 15), (25, 28)])
}

test "a gap counts only if the animal was at the water on both sides of it" {
  lost_there = [
    walk("a", 0, 2, 10.0, 0.0), walk("a", 6, 7, 11.0, 0.0), walk("a", 20, 22, 30.0, 0.0),
  ]
  expect times_and_runs(lost_there) == (Times { frames: 7, unseen: 3 }, [(0, 7)])
}

test "a step that missed no sighting counts, even if it's over the longest gap" {
  once_a_minute = [0, 60, 120, 210, 301].map(frame => walk("a", frame, frame, 10.0, 0.0))
  expect times_and_runs(once_a_minute) == (Times { frames: 210, left_out: 91 }, [(0, 210)])
}

test "one sighting at the water takes no time" {
  expect times_and_runs([walk("a", 0, 2, 0.0, 0.0, dx: 10.0)]) == (Times {}, [])
}

test "the runs add up to the time at the water" (steps: List<(u8, u8)>, seconds: u8) {
  var points = walk("a", 0, 0, 0.0, 0.0)
  for (gap, x) in steps {
    frame = points[points.size - 1].frame + 1 + gap
    points.append(walk("a", frame, frame, F64(x % 20), 0.0))
  }

  (total, spans) = times_and_runs([points], LongestGap.units(1000 * seconds + 500))
  expect total.frames == spans.sum(((first, last)) => last - first)
}

// One animal is seen in these frames, at these waters.
fn survey_of(
  seen: [(Frame, Site)],
  settings: Settings = Settings {},
  longest_gap: LongestGap = 10,
  rate: FrameRate = 1,
) -> (Survey, List<PointId>) {
  points = seen.map(((frame, _)) => Point { frame, x: 0, y: 0, fragment: "a" })
  recording = Frozen.of(Recording.of(points, rate) else panic("there are no points"))
  (
    Survey { recording, sites: seen.map(it => it.1), longest_gap, settings },
    List.filled_by(seen.size, id => id),
  )
}

// Each character is a frame. A digit is a water, a dot is dry land, and a space is no sighting.
fn film(frames: Str) -> List<(Frame, Site)> {
  var seen = List<(Frame, Site)>()
  for frame, mark in frames.bytes {
    if mark != ' ' {
      seen.push((frame, mark.to_digit(10).map(digit => Size(digit))))
    }
  }

  seen
}

// Each visit as its water, its span and its time, with a ! if it's cut short.
fn listed(frames: Str, settings: Settings = Settings {}) -> List<Text> {
  (survey, path) = survey_of(film(frames), settings, longest_gap: 3)
  survey.stay(path, none).visits.map(visit => {
    span = survey.recording.span_of(path[visit.first..=visit.last])
    mark = if survey.is_cut_short(path, visit) { "!" } else { "" }
    "{visit.water}:{span.first}-{span.last}={visit.frames}{mark}"
  })
}

const patient = Settings { longest_break: 60 }

test "runs are joined across a break that's no longer than the longest, which isn't time there" {
  in_and_out = ".0000..000.....00."
  expect listed(in_and_out, Settings { longest_break: 2.999 })
    == ["0:1-4=3", "0:7-9=2", "0:15-16=1"]
  expect listed(in_and_out, Settings { longest_break: 3 }) == ["0:1-9=5", "0:15-16=1"]
  expect listed(in_and_out, Settings { longest_break: 3, shortest_visit: 5 }) == ["0:1-9=5"]
  expect listed(in_and_out, Settings { longest_break: 3, shortest_visit: 5.001 }).is_empty()
}

test "one sighting at another water ends a visit, and so does a long gap, even on dry land" {
  expect listed("0001000", patient) == ["0:0-2=2!", "0:4-6=2!"]
  expect listed(".00..   ..00.", patient) == ["0:1-2=1", "0:10-11=1"]
  expect listed(".00..  ..00.", patient) == ["0:1-10=2"]
}

test "a lone sighting at the water neither lengthens a visit nor shortens a break" {
  expect listed(".0.00.0.", patient) == ["0:3-4=1"]
  expect listed(".00.0.00.", Settings { longest_break: 3 }) == ["0:1-2=1", "0:6-7=1"]
}

test "a visit is cut short by a long gap on either side, wherever its other end is" {
  expect listed("..   00..00   ..00  ..") == ["0:5-6=1!", "0:9-10=1!", "0:16-17=1"]
}

type Found { water: Size, arrival: Int, departure: Int, steps: List<Int>, is_cut_short: Bool }

// This follows README.md's rules for visits, in seconds. Its rate is 4, so every time is exact.
fn slow_stops(seen: [(Frame, Site)], lost: [Span], longest_break: F64) -> List<Found> {
  var runs = List<Found>()
  for i in 1..seen.size {
    ((from, before), (to, here)) = (seen[i - 1], seen[i])
    water = here else continue
    if before != here or lost.has(Span { first: from, last: to }) { continue }
    if runs.last()?.departure != Int(from) {
      runs.push(Found { water, arrival: from, departure: from, steps: [], is_cut_short: false })
    }

    runs[runs.size - 1].departure = to
    runs[runs.size - 1].steps.push(to - from)
  }

  var stops = List<Found>()
  for run in runs {
    if edit stops.last() is some(last)
        and last.water == run.water
        and F64(run.arrival - last.departure) / 4.0 <= longest_break
        and not seen.any(
          ((frame, site)) => last.departure < frame < run.arrival
            and (site else run.water) != run.water
        )
        and not lost.any(gap => last.departure <= gap.first and gap.last <= run.arrival) {
      last.departure = run.departure
      last.steps.extend(run.steps)
    } else {
      stops.push(run)
    }
  }

  ends =
    [seen[0].0, seen[seen.size - 1].0].list() + lost.flat_map(gap => [gap.first, gap.last].list())
  for edit stop in stops {
    stop.is_cut_short = ends.any(end => end == stop.arrival or end == stop.departure)
  }

  stops
}

type Few = Int where 0 <= it <= 7
type Spot = Int where 0 <= it <= 2

// The animal waits, and then is seen up to three times at one of two waters, or on dry land.
fn wanderings(legs: [(Few, Spot, Spot)]) -> List<(Frame, Site)> {
  var seen: List<(Frame, Site)> = [(0, 0)]
  for (wait, spot, more) in legs {
    start = seen[seen.size - 1].0 + max(1, wait - 2)
    site: Site = if spot == 2 { none } else { spot }
    for frame in start..=start + more { seen.push((frame, site)) }
  }

  seen
}

test "the visits and the times are those of a slow model" (
  legs: List<(Few, Spot, Spot)>,
  gap: Few,
  pause: Few,
  shortest: Few,
) {
  seen = wanderings(legs)
  settings = Settings {
    longest_break: Seconds.units(375 * pause),
    shortest_visit: Seconds.units(125 * shortest),
  }

  (survey, path) = survey_of(seen, settings, LongestGap.units(125 * (gap + 1)), rate: 4)
  usual = F64(survey.recording.stride)
  steps = List.filled_by(seen.size - 1, i => Span { first: seen[i].0, last: seen[i + 1].0 })
  lost = steps.filter(it => F64(it.last - it.first) > max(1.5 * usual, 0.5 * F64(gap + 1)))
  sites = Map.of(seen, it => it)
  for choice in [none, some(Size(0)), some(Size(1))] {
    stops =
      slow_stops(seen, lost, 0.375 * F64(pause)).filter(it => (choice else it.water) == it.water)
    kept = stops.filter(it => F64(it.steps.sum()) / 4.0 >= 0.125 * F64(shortest))
    stay = survey.stay(path, choice)
    expect stay.visits.map(it => (it.water, Int(seen[it.first].0), Int(seen[it.last].0), it.frames))
      == kept.map(it => (it.water, it.arrival, it.departure, it.steps.sum()))
    expect stay.visits.map(it => survey.is_cut_short(path, it)) == kept.map(it => it.is_cut_short)

    counted = kept.flat_map(it => it.steps)
    expect stay.frames == counted.sum()
    expect stay.unseen
      == counted.filter(step => F64(step) > 1.5 * usual).sum(step => step - survey.recording.stride)
    expect stay.passing == stops.sum(it => it.steps.sum()) - counted.sum()
    expect stay.left_out
      == lost
        .filter(
          it => sites[it.first] is some(water)
            and sites[it.last] == water
            and (choice else water) == water
        )
        .sum(it => it.last - it.first)
  }

  expect survey.runs(path).sum(run => run.last - run.first) == survey.stay(path, none).frames
}
