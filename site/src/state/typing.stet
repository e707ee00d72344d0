// Decides which beat a typed letter goes on.
//
// That's the beat with the focus, which moves on after each letter. But it can't move past the last
// beat, so a letter straight after one there goes on a new bar, rather than overwriting it. A
// player who does mean to overwrite it shows that by interrupting: with an arrow key, a click, or
// anything that changes the design or opens another. Keys that change nothing don't interrupt.
import ../rules/pitch { Pitch }
import ./workshop

// The workshop's revision just after a letter was typed on the last beat.
var typed_to_end_at: Int? = none

// Returns the beat that the note was written on, or none if the tune has no room for it.
pub fn type_note(focused_beat: Int, pitch: Pitch) -> Int? {
  goes_after_end = @typed_to_end_at == workshop.revision
  beat = if goes_after_end { workshop.design.tune.notes.size } else { focused_beat }
  tune = try workshop.design.tune.with_typed(beat, pitch)
  workshop.change(design => design.tune = copy tune)
  @typed_to_end_at = if beat == tune.notes.size - 1 { workshop.revision } else { none }
  beat
}

// The page tells these of each key and click, whether or not it's in the score.
pub fn notice_key(event: KeyEvent) {
  if event.key.starts_with("Arrow") { @typed_to_end_at = none }
}

pub fn notice_click() { @typed_to_end_at = none }
