// The controls for playing.
import icons { Icon }
import ../rules/tune { beats_per_bar, lead_in, ticks_per_second }
import ../state/playback
import ../state/workshop

pub view Transport() {
  <div class="transport">
    <button class="primary play" on.click={playback.toggle()}>
      if playback.is_playing {
        <Icon name={icons.pause}/> "Pause"
      } else {
        <Icon name={icons.play}/> "Play"
      }
    </button>
    <button
      class="icon"
      aria-label="Rewind"
      disabled={playback.time == 0.0}
      on.click={workshop.rewind()}
    >
      <Icon name={icons.skip_back}/>
    </button>
    <button
      class="icon"
      aria-label="Mute"
      aria-pressed={playback.is_muted}
      on.click={playback.toggle_mute()}
    >
      <Icon name={if playback.is_muted { icons.volume_x } else { icons.volume_2 }}/>
    </button>
    <span class="muted" role="timer">{progress()}</span>
  </div>
}

fn progress() -> Text {
  if playback.time == 0.0 { return "Ready" }
  if playback.beat < 0 {
    return "Music in {(lead_in - playback.tick).ceil_div(ticks_per_second)}…"
  }

  if playback.beat >= workshop.design.tune.notes.size { return "Finished" }
  "Bar {playback.beat / beats_per_bar + 1} of {workshop.design.tune.bar_count()}"
}
