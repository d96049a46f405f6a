// The replay's controls.
import icons
import ../state/replay
import ./icon_button { IconButton }

pub view Transport() {
  live is_at_end = replay.beats_done == replay.length

  <IconButton
    label={if replay.is_playing { "Pause" } else { "Play" }}
    icon={
      if replay.is_playing {
        icons.pause
      } else if @is_at_end {
        icons.rotate_ccw
      } else {
        icons.play
      }
    }
    on.click={replay.play_or_pause()}
  />
  <IconButton
    label="Back a beat"
    icon={icons.chevron_left}
    disabled={replay.beat == 0}
    on.click={replay.step_back()}
  />
  <IconButton
    label="Forward a beat"
    icon={icons.chevron_right}
    disabled={@is_at_end}
    on.click={replay.step_forward()}
  />
  <IconButton
    label="Skip to the end"
    icon={icons.skip_forward}
    disabled={@is_at_end}
    on.click={replay.seek(replay.length)}
  />
  <input
    type="range"
    aria-label="Beat"
    min="0"
    max={replay.length}
    value={replay.beat}
    on.input={replay.seek(value)}
  />
  <span class="beat number">"Beat {replay.beat}"</span>
  <button
    class="ghost speed"
    aria-label="Speed: {replay.speed.label}"
    data-tip="Speed"
    on.click={replay.change_speed()}
  >
    {replay.speed.label}
  </button>
}
