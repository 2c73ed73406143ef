// Which frames the lanes show.
import ../rules/recording { Span }
import ../rules/wording
import ./playback
import ./session

const fewest_strides = 20.0

var wanted_zoom = 1.0
var wanted_start = 0.0

// A sighting lasts until the next is due, so the timeline ends one stride after the last.
live first = F64(session.recording.first_frame())
live stride = F64(session.recording.stride)
live total = F64(session.recording.last_frame()) + @stride - @first

pub live most_zoom = (@total / @stride / fewest_strides).clamp(1.0, 1024.0)
pub live zoom = min(@wanted_zoom, @most_zoom)
live length = @total / @zoom
live start = @wanted_start.clamp(@first, @first + max(0.0, @total - @length))

// How far the lanes are slid to the left, as a percentage of what shows.
pub live slide = 100.0 * (@start - @first) / @length

// These are percentages of the whole timeline.
pub fn left(frame: F64) -> F64 { (100.0 * (frame - @first) / @total).round_to(5) }

pub fn width(span: Span) -> F64 {
  (100.0 * (F64(span.last - span.first) + @stride) / @total).round_to(5)
}

// The frame that's a share of the way across what shows.
pub fn frame_at(share: F64) -> Int {
  strides = ((@start - @first + share * @length) / @stride).floor()
  (@first + strides * @stride).to_int_clamped()
}

// Zooms in on the playhead, which stays where it is.
pub fn zoom_by(times: F64) {
  share = (playback.moment - @start) / @length
  @wanted_zoom = (@zoom * times).clamp(1.0, @most_zoom)
  @wanted_start = playback.moment - share * @length
}

task open_recording {
  restart on session.recording

  @wanted_zoom = 1.0
}

task follow_playhead {
  restart on playback.frame

  if not @start <= playback.moment < @start + @length {
    @wanted_start = playback.moment - @length / 2.0
  }
}

pub data Tick { frame: Int, label: Text }

pub live ticks = {
  recording = session.recording
  least = recording.seconds(max(1, (@length / 10.0).to_int_clamped()))
  seconds = if least <= 10.0 {
    wording.round_step(least)
  } else if least <= 30.0 {
    30.0
  } else {
    60.0 * wording.round_step(max(1.0, least / 60.0))
  }

  from = (recording.seconds(@start.to_int_clamped()) / seconds).ceil()
  List
    .filled_by(11, i => (from + F64(i)) * seconds)
    .map(time => Tick { frame: recording.frames(time), label: wording.short_clock(time) })
    .filter(tick => F64(tick.frame) < @start + @length)
}
