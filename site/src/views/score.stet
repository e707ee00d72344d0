// The grid in which the tune is written, and on which each missed delivery is marked.
import browser
import icons { Icon }
import widgets/toasts
import ../rules/chord { Chord, rest }
import ../rules/pitch { Pitch, pitch_count }
import ../rules/show { Cue }
import ../rules/tune { beat_name, beats_per_bar }
import ../state/playback
import ../state/workshop
import ./lanes { Lanes }
import ./scrolling { reveal_sideways }

// In pixels. A score that doesn't fit at this width scrolls.
const least_beat_width = 21
const labels_width = 40

// The one cell that the Tab key stops at, and that the keys act on. It follows the focus.
var last_visited = (0, Pitch.c)
live cursor = (min(@last_visited.0, workshop.design.tune.notes.size - 1), @last_visited.1)
live cursor_id = "cell-{@cursor.0}-{@cursor.1.name}"

task follow_playback {
  restart on playback.beat

  if playback.is_playing {
    // Most of what shows is ahead of the beat, so that a mark is seen before it's reached.
    Window.scroll("score", max(playback.beat - 4, 0) * least_beat_width, 0)
  } else if 0 <= playback.beat < workshop.design.tune.notes.size {
    Window.scroll_into_view("ruler-{playback.beat}")
  }
}

pub view Score() {
  <div id="score">
    <div
      class="sheet"
      style.min-width="{workshop.design.tune.notes.size * least_beat_width + labels_width}px"
    >
      <RowLabels/>
      <div>
        <div class="beats" role="group" aria-label="Notes" on.keydown={press(event)}>
          for beat, cues in workshop.plan.show.cues key beat {
            <Beat beat={beat} cues={cues} is_now={beat == playback.beat}/>
          }
        </div>
        <Lanes/>
      </div>
    </div>
  </div>
}

view RowLabels() {
  <div class="keys" aria-hidden="true">
    for pitch in Pitch.all.reversed() { <span style.color={pitch.color}>{pitch.label}</span> }
    for number in 1..=workshop.design.floor.count(:hammer) {
      <small><Icon name={icons.gavel}/>"{number}"</small>
    }
  </div>
}

view Beat(beat: Int, cues: [Cue], is_now: Bool) {
  live starts_bar = beat % beats_per_bar == 0
  live has_miss = cues.any(cue => cue is :clunk(_))

  <div class="beat" class.starts-bar={@starts_bar} class.missed={@has_miss} class.now={is_now}>
    <button
      id="ruler-{beat}"
      class="plain ruler"
      tabindex="-1"
      aria-label="Go to {beat_name(beat)}"
      on.focus={@last_visited.0 = beat}
      on.click={playback.go_to(beat)}
    >
      if @has_miss {
        <Icon name={icons.triangle_alert}/>
      } else if @starts_bar {
        "{beat / beats_per_bar + 1}"
      } else {
        "·"
      }
    </button>
    for pitch in Pitch.all.reversed() { <Cell beat={beat} pitch={pitch} cues={cues}/> }
  </div>
}

view Cell(beat: Int, pitch: Pitch, cues: [Cue]) {
  live is_missed = cues.has(:clunk(pitch))
  live is_written = cues.any(cue => cue.pitch() == pitch)
  live is_harmony = @is_written and cues[0].pitch() != pitch

  <button
    id="cell-{beat}-{pitch.name}"
    class="plain cell"
    class.clunk={@is_missed}
    class.harmony={@is_harmony}
    style.--pitch={pitch.color}
    tabindex={if @cursor == (beat, pitch) { 0 } else { -1 }}
    aria-label={"{pitch.label} in {beat_name(beat)}" + if @is_missed { ", a clunk" } else { "" }}
    aria-pressed={@is_written}
    on.focus={@last_visited = (beat, pitch)}
    on.click={toggle(beat, pitch)}
  >
    if @is_written { {pitch.label} }
  </button>
}

fn toggle(beat: Int, pitch: Pitch) {
  if workshop.design.tune.notes[beat].toggled(pitch) is some(chord) {
    write(beat, chord)
  } else {
    toasts.show("A chord has at most four notes", kind: :warning)
  }
}

fn write(beat: Int, chord: Chord) {
  workshop.change(design => design.tune.notes[beat] = copy chord)
  playback.audition(beat)
}

fn press(event: KeyEvent) {
  if event.ctrl or event.meta or event.alt { return }
  (beat, pitch) = @cursor
  match event.key {
    "ArrowLeft" => visit(beat - 1, Int(pitch))
    "ArrowRight" => visit(beat + 1, Int(pitch))
    "ArrowUp" => visit(beat, Int(pitch) + 1)
    "ArrowDown" => visit(beat, Int(pitch) - 1)
    "Backspace" | "Delete" => write(beat, rest)
    else => type_note(pitch_typed(event) else return)
  }

  event.prevent_default()
}

fn type_note(pitch: Pitch) {
  if workshop.type_note(@cursor.0, pitch) is some(beat) {
    playback.audition(beat)
    move_cursor(beat + 1, Int(pitch))
    follow_typing()
  } else {
    toasts.show("A tune has at most 16 bars", kind: :warning)
  }
}

// `Window.focus` would scroll to the note's row, and writing mustn't move the score up or down.
action follow_typing() {
  restart if running

  await next_draw()
  cell = document.query_selector("#{@cursor_id}") else return
  cell.focus(prevent_scroll: true)
  reveal_sideways("#score", "#{@cursor_id}", covered: F64(labels_width))
}

// Where two chimes have the same letter, Shift picks the higher.
fn pitch_typed(event: KeyEvent) -> Pitch? {
  named = Pitch.all.filter(pitch => pitch.label.first_bytes(1) == event.key.upper_ascii())
  if event.shift { named.last() } else { named.first() }
}

fn visit(beat: Int, step: Int) {
  move_cursor(beat, step)
  Window.focus(@cursor_id)
}

fn move_cursor(beat: Int, step: Int) {
  last_beat = workshop.design.tune.notes.size - 1
  @last_visited = (beat.clamp(0, last_beat), Pitch.all[step.clamp(0, pitch_count - 1)])
}
