// The playhead.
import ../rules/point { Frame }
import ./session

var position = 0.0
pub var is_playing = false
pub var speed = 2
var stop_at: F64? = none  // Where a short replay ends.

live first = F64(session.recording.first_frame())
live last = F64(session.recording.last_frame())

// The moment has a fraction, so that the replay is smooth even at a few frames a second.
pub live moment = @position.clamp(@first, @last)
pub live frame: Frame = @moment.floor().to_int_clamped(0, 1_000_000_000)

pub fn seek(to: Int) {
  @is_playing = false
  @position = F64(to).clamp(@first, @last)
}

pub fn pause() { seek(@frame) }
pub fn step(strides: Int) { seek(@frame + strides * session.recording.stride) }
pub fn set_speed(times: Int) { @speed = times }

pub fn toggle() {
  if @is_playing { return pause() }
  if @moment == @last { @position = @first }
  @stop_at = none
  @is_playing = true
}

// Plays a few moments at a beat a second, whatever the chosen speed.
pub fn play_between(from: Int, to: Int) {
  seek(from)
  @stop_at = min(F64(to), @last)
  @is_playing = true
}

fn frames_a_second() -> F64 {
  if @stop_at is none {
    F64(@speed) / session.recording.seconds(1)
  } else {
    F64(session.recording.beat())
  }
}

task open_recording {
  restart on session.recording

  seek(session.current.opening_frame())
}

task play {
  run while @is_playing

  var before = await Window.next_frame()
  while @moment < (@stop_at else @last) {
    now = await Window.next_frame()

    // A hidden tab gets no frames, so a long gap counts as a short one.
    seconds = min(now - before, 250.0) / 1000.0
    @position = @moment + seconds * frames_a_second()
    before = now
  }

  pause()
}
