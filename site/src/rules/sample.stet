// A made-up herd of zebra, and a tracker that loses and muddles them as a real one would. It's what
// the page opens with, and since the truth is known, tests can score the page's proposals by it.
import math { tau }
import random
import ./point { Point, millimeters }
import ./recording { Recording }
import ./vector { Vector }

pub const seed = 1
const herd_size = 8
const frames_a_second = 5
const frame_count = 900
const tick = 1.0 / F64(frames_a_second)

pub data Patch { center: Vector, radius: F64 }

fn patch(x: F64, y: F64, radius: F64) -> Patch { Patch { center: Vector { x, y }, radius } }

pub const pond = patch(26.0, 12.0, 4.6)

pub const bushes: List<Patch> = [
  patch(9.0, 7.0, 2.0),
  patch(14.5, 16.5, 2.3),
  patch(18.0, 4.5, 1.5),
  patch(36.5, 6.5, 2.1),
  patch(39.5, 16.5, 1.8),
  patch(31.0, 21.0, 1.3),
]

// `truth` says which zebra a fragment was really following in each frame. Birds aren't in it.
pub data Sample { recording: Recording, truth: Map<(Text, Int), Int> }

type Zebra {
  place: Vector,
  goal: Vector,
  velocity: Vector = Vector {},
  rest: F64 = 0.0,  // The seconds that it will stand for, once it's at its goal.
  speed: F64 = 1.2,
  fragment: Int? = none,  // This is none while the tracker has lost it.
  lost_until: Int = 0,
  muddled_until: Int = 0,
}

pub fn film(from_seed: Int = seed) -> Sample {
  var rng = random.new(from_seed)
  var herd = List.filled_by(herd_size, i => newcomer(edit rng, i))
  var points = List<Point>(), truth = Map<(Text, Int), Int>(), fragments = 0
  for frame in 0..=frame_count {
    for i in 0..herd.size { walk(edit herd, i, edit rng) }
    muddle(edit herd, frame, edit rng)
    for i in 0..herd.size {
      fragment = follow(edit herd[i], frame, edit fragments, edit rng) else continue
      wobble = Vector { x: rng.float() - 0.5, y: rng.float() - 0.5 } * 0.06
      points.push(sighting(frame, herd[i].place + wobble, fragment))
      truth[("{fragment}", frame)] = i
    }

    if frame % 170 == 90 {
      fragments += 1
      points.append(bird(frame, fragments, edit rng))
    }
  }

  Sample { recording: Recording.of(points, 5) else panic("the zebra were seen"), truth }
}

fn sighting(frame: Int, place: Vector, fragment: Int) -> Point {
  Point { frame, x: millimeters(place.x), y: millimeters(place.y), fragment: "{fragment}" }
}

// A tracker also picks up things that aren't in the herd, and those belong in the pile.
fn bird(frame: Int, fragment: Int, edit rng: random.Rng) -> List<Point> {
  (start, step) = (pond.center + direction(rng.float() * tau), direction(rng.float() * tau) * 0.3)
  List.filled_by(7, i => sighting(frame + i, start + step * F64(i), fragment))
}

fn direction(angle: F64) -> Vector { Vector { x: angle.cos(), y: angle.sin() } }

fn newcomer(edit rng: random.Rng, index: Int) -> Zebra {
  place = Vector { x: 1.0 + 3.0 * rng.float(), y: 3.0 + 2.6 * F64(index) }
  var zebra = Zebra { place, goal: place, velocity: Vector { x: 0.8 } }
  choose_goal(edit zebra, edit rng)
  zebra
}

fn choose_goal(edit zebra: Zebra, edit rng: random.Rng) {
  zebra.speed = 1.0 + 0.7 * rng.float()
  from_pond = zebra.place - pond.center
  if from_pond.length() > pond.radius + 3.0 and rng.chance(0.65) {
    angle = from_pond.y.atan2(from_pond.x) + 2.4 * (rng.float() - 0.5)
    (zebra.goal, zebra.rest) =
      (pond.center + direction(angle) * (pond.radius + 0.3), 4.0 + 18.0 * rng.float())
  } else {
    away = direction(rng.float() * tau)
    (zebra.goal, zebra.rest) = (pond.center + Vector { x: away.x * 20.0, y: away.y * 10.5 }, 0.0)
  }
}

// A zebra heads for its goal, keeping out of the pond and just clear of the others.
fn walk(edit herd: List<Zebra>, index: Int, edit rng: random.Rng) {
  here = herd[index].place
  var push = Vector {}
  for other in herd { push += away_from(other.place, here, 0.9) }

  edit zebra = herd[index]
  distance = here.distance_to(zebra.goal)
  if distance < 0.6 {
    zebra.rest -= tick
    if zebra.rest < 0.0 { choose_goal(edit zebra, edit rng) }
  } else {
    push += (zebra.goal - here) * (min(zebra.speed, distance) / distance)
    push += direction(rng.float() * tau) * 0.5 + round_the_pond(here, zebra.goal)
  }

  zebra.velocity += (push - zebra.velocity) * 0.17
  zebra.place += zebra.velocity * tick
}

fn away_from(source: Vector, here: Vector, range: F64) -> Vector {
  distance = source.distance_to(here)
  if distance == 0.0 or distance > range { return Vector {} }
  (here - source) * (2.0 * (range - distance) / distance)
}

fn round_the_pond(here: Vector, goal: Vector) -> Vector {
  if here.distance_to(goal) < 2.0 { return Vector {} }
  out = away_from(pond.center, here, pond.radius + 2.0) * 0.4
  along = Vector { x: -out.y, y: out.x }
  ahead = goal - here
  out + along * (along.x * ahead.x + along.y * ahead.y).sign()
}

// When two zebra cross close together, the tracker may carry on with each as the other.
fn muddle(edit herd: List<Zebra>, frame: Int, edit rng: random.Rng) {
  for i in 0..herd.size {
    for j in 0..i {
      (a, b) = (copy herd[i], copy herd[j])
      if frame < max(a.muddled_until, b.muddled_until) or not are_crossing(a, b) { continue }
      for k in [i, j] { herd[k].muddled_until = frame + 10 }
      if rng.chance(0.8) {
        (herd[i].fragment, herd[j].fragment) = (b.fragment, a.fragment)
      }
    }
  }
}

fn are_crossing(a: Zebra, b: Zebra) -> Bool {
  a.fragment is not none
    and b.fragment is not none
    and a.place.distance_to(b.place) < 0.7
    and a.velocity.distance_to(b.velocity) > 0.8
}

// The fragment that the tracker gives a zebra in this frame, or none if it can't see it.
fn follow(edit zebra: Zebra, frame: Int, edit fragments: Int, edit rng: random.Rng) -> Int? {
  if frame > max(5, zebra.muddled_until)
      and frame < frame_count - 15
      and zebra.fragment is not none
      and rng.chance(0.03) {
    zebra.lost_until = frame + rng.between(1, 8)
  }

  place = zebra.place
  if frame < zebra.lost_until or bushes.any(bush => bush.center.distance_to(place) < bush.radius) {
    zebra.fragment = none
  } else if zebra.fragment is none {
    fragments += 1
    zebra.fragment = fragments
  }

  zebra.fragment
}
