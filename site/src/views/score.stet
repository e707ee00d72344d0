// Draws the grid in which the tune is written, and on which each missed delivery is marked.
import icons { Icon }
import ../rules/pitch { Pitch }
import ../rules/show { Cue }
import ../rules/tune { beat_name, beats_per_bar }
import ../state/playback
import ../state/workshop
import ./lanes { Lanes }
import ./score_cursor as cursor
import ./score_input { press, toggle }
import ./score_scrolling { labels_width, least_beat_width }

pub view Score() {
  <div id="score" style.--labels-width="{labels_width}px">
    <div
      class="sheet"
      style.min-width="{workshop.design.tune.notes.size * least_beat_width + labels_width}px"
    >
      <RowLabels/>
      <div>
        <div class="beats" role="group" aria-label="Notes" on.keydown={press(event)}>
          for beat, cues in workshop.plan.show.cues key beat {
            <Beat beat={beat} cues={cues} is_now={beat == playback.beat}/>
          }
        </div>
        <Lanes/>
      </div>
    </div>
  </div>
}

view RowLabels() {
  <div class="keys" aria-hidden="true">
    for pitch in Pitch.all.reversed() { <span style.color={pitch.color}>{pitch.label}</span> }
    for number in 1..=workshop.design.floor.count(:hammer) {
      <small><Icon name={icons.gavel}/>"{number}"</small>
    }
  </div>
}

view Beat(beat: Int, cues: [Cue], is_now: Bool) {
  live starts_bar = beat % beats_per_bar == 0
  live has_miss = cues.any(cue => cue is :clunk(_))

  <div class="beat" class.starts-bar={@starts_bar} class.missed={@has_miss} class.now={is_now}>
    <button
      id="ruler-{beat}"
      class="plain ruler"
      tabindex="-1"
      aria-label="Go to {beat_name(beat)}"
      on.focus={cursor.put_on_beat(beat)}
      on.click={playback.go_to(beat)}
    >
      if @has_miss {
        <Icon name={icons.triangle_alert}/>
      } else if @starts_bar {
        "{beat / beats_per_bar + 1}"
      } else {
        "·"
      }
    </button>
    for pitch in Pitch.all.reversed() { <Cell beat={beat} pitch={pitch} cues={cues}/> }
  </div>
}

view Cell(beat: Int, pitch: Pitch, cues: [Cue]) {
  live is_missed = cues.has(:clunk(pitch))
  live is_written = cues.any(cue => cue.pitch() == pitch)
  live is_harmony = @is_written and cues[0].pitch() != pitch

  <button
    id={cursor.id_of(beat, pitch)}
    class="plain cell"
    class.clunk={@is_missed}
    class.harmony={@is_harmony}
    style.--pitch={pitch.color}
    tabindex={if cursor.cell == (beat, pitch) { 0 } else { -1 }}
    aria-label={"{pitch.label} in {beat_name(beat)}" + if @is_missed { ", a clunk" } else { "" }}
    aria-pressed={@is_written}
    on.focus={cursor.put_on(beat, pitch)}
    on.click={toggle(beat, pitch)}
  >
    if @is_written { {pitch.label} }
  </button>
}
