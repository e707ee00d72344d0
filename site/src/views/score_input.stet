// What a click or a key does in the score.
import widgets/toasts
import ../rules/chord { Chord, rest }
import ../rules/pitch { Pitch }
import ../state/playback
import ../state/typing
import ../state/workshop
import ./score_cursor as cursor
import ./score_scrolling

pub fn toggle(beat: Int, pitch: Pitch) {
  if workshop.design.tune.notes[beat].toggled(pitch) is some(chord) {
    write(beat, chord)
  } else {
    toasts.show("A chord has at most four notes", kind: :warning)
  }
}

pub fn press(event: KeyEvent) {
  if event.ctrl or event.meta or event.alt { return }
  (beat, pitch) = cursor.cell
  match event.key {
    "ArrowLeft" => visit(beat - 1, Int(pitch))
    "ArrowRight" => visit(beat + 1, Int(pitch))
    "ArrowUp" => visit(beat, Int(pitch) + 1)
    "ArrowDown" => visit(beat, Int(pitch) - 1)
    "Backspace" | "Delete" => write(beat, rest)
    else => press_letter(pitch_typed(event) else return)
  }

  event.prevent_default()
}

fn write(beat: Int, chord: Chord) {
  workshop.change(design => design.tune.notes[beat] = copy chord)
  playback.audition(beat)
}

fn visit(beat: Int, row: Int) {
  cursor.move_toward(beat, row)
  Window.focus(cursor.id)
}

fn press_letter(pitch: Pitch) {
  if typing.type_note(cursor.cell.0, pitch) is some(beat) {
    playback.audition(beat)
    cursor.move_toward(beat + 1, Int(pitch))
    score_scrolling.follow_typing()
  } else {
    toasts.show("A tune has at most 16 bars", kind: :warning)
  }
}

// Where two chimes have the same letter, Shift picks the higher.
fn pitch_typed(event: KeyEvent) -> Pitch? {
  named = Pitch.all.filter(pitch => pitch.label.first_bytes(1) == event.key.upper_ascii())
  if event.shift { named.last() } else { named.first() }
}
