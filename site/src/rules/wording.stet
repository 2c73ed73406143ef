// How times, lengths, tracks and refusals are written on the page.
import ./herd { Herd, Join }
import ./outline { fewest_corners, most_corners }
import ./paths
import ./recording { PointId, Recording }
import ./waters { Refusal, most_waters }

// As in "1:05.2", or "1:00:05.2" from an hour on.
pub fn clock(seconds: F64) -> Text {
  tenths = (seconds * 10.0).round().to_int_clamped(low: 0)
  (hours, minutes) = (tenths / 36_000, tenths / 600 % 60)
  rest = "{(tenths / 10 % 60).zero_pad(2)}.{tenths % 10}"
  if hours == 0 { "{minutes}:{rest}" } else { "{hours}:{minutes.zero_pad(2)}:{rest}" }
}

pub fn short_clock(seconds: F64) -> Text {
  full = clock(seconds)
  full.strip_suffix(".0") else full
}

pub fn time_of(recording: Recording, frames: Int) -> Text { clock(recording.seconds(frames)) }

pub fn length(meters: F64) -> Text {
  if meters < 0.0995 { return "{(meters * 1000.0).to_fixed(0)} mm" }
  if meters < 999.95 { "{meters.round_to(1)} m" } else { "{(meters / 1000.0).round_to(1)} km" }
}

pub fn gap(herd: Herd, join: Join) -> Text {
  seconds = herd.recording.seconds(herd.point(join.to).frame - herd.point(join.from).frame)
  "{seconds.round_to(if seconds < 1.0 { 2 } else { 1 })} s"
}

// The speed that a join implies, on a straight line.
pub fn speed(herd: Herd, join: Join) -> Text {
  meters = paths.velocity(herd.recording, join.from, join.to).length()
  "{length(meters)}/s"
}

// What to call a point's track: the animal's name, or else the tracker's name for the fragment.
pub fn label(herd: Herd, id: PointId) -> Text {
  if herd.animals.get(herd.tracks[id]) is some(animal) { return animal.name }
  fragment = herd.point(id).fragment
  if fragment == "" { "A stray point" } else { "#{fragment}" }
}

pub fn refusal(reason: Refusal) -> Text {
  match reason {
    :none_left => "A study needs at least one water."
    :too_many => "A study can't have more than {most_waters} waters."
    :blank_name => "Give the water a name."
    :taken_name => "Another water has that name."
    :flawed(:too_few) => "An outline needs at least {fewest_corners} corners."
    :flawed(:too_many) => "An outline can't have more than {most_corners} corners."
    :flawed(:no_area) => "That outline has no area, since its corners are all on one line."
    :flawed(:edges_meet(first, second)) => "That outline crosses or touches itself, on the edges after corners {first + 1} and {second + 1}."
  }
}

// The smallest of 1, 2, 5, 10, 20 and so on, or of their tenths, that's at least `least`.
pub fn round_step(least: F64) -> F64 {
  unit = 10.0.pow(least.log10().floor())
  unit * ([1.0, 2.0, 5.0].first_where(step => step * unit >= least) else 10.0)
}

expect clock(0.0) == "0:00.0" and clock(59.96) == "1:00.0" and clock(3725.24) == "1:02:05.2"
expect length(0.02) == "20 mm" and length(5.0) == "5 m" and length(1260.0) == "1.3 km"
expect round_step(0.3) == 0.5 and round_step(2.0) == 2.0 and round_step(51.0) == 100.0
