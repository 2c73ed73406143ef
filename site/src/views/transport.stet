// The controls of the replay.
import icons { Icon }
import ../rules/wording
import ../state/playback
import ../state/session
import ../state/timeline

pub view Transport() {
  <div class="transport" role="group" aria-label="Replay">
    <button
      class="icon play"
      aria-label={if playback.is_playing { "Pause" } else { "Play" }}
      on.click={playback.toggle()}
    >
      <Icon name={if playback.is_playing { icons.pause } else { icons.play }}/>
    </button>
    <button class="ghost icon" aria-label="Step back" on.click={playback.step(-1)}>
      <Icon name={icons.chevron_left}/>
    </button>
    <button class="ghost icon" aria-label="Step forward" on.click={playback.step(1)}>
      <Icon name={icons.chevron_right}/>
    </button>
    <p class="clock">
      <strong>{wording.time_of(session.recording, playback.frame)}</strong>
      <small>"frame {playback.frame}"</small>
    </p>
    // Here the arrows go a frame at a time, and elsewhere a sighting at a time.
    <input
      type="range"
      aria-label="Frame"
      min={session.recording.first_frame()}
      max={session.recording.last_frame()}
      value={Int(playback.frame)}
      on.input={playback.seek(value)}
      on.keydown.left={event.stop_propagation()}
      on.keydown.right={event.stop_propagation()}
    />
    <select
      aria-label="Speed of the replay"
      value={playback.speed}
      on.change={playback.set_speed(value)}
    >
      for times in [1, 2, 4, 16, 64] { <option value="{times}">"{times}×"</option> }
    </select>
    <button
      class="ghost icon"
      aria-label="Stretch the lanes"
      disabled={timeline.zoom >= timeline.most_zoom}
      on.click={timeline.zoom_by(2.0)}
    >
      <Icon name={icons.zoom_in}/>
    </button>
    <button
      class="ghost icon"
      aria-label="Shrink the lanes"
      disabled={timeline.zoom <= 1.0}
      on.click={timeline.zoom_by(0.5)}
    >
      <Icon name={icons.zoom_out}/>
    </button>
  </div>
}
