// The one cell of the score that the Tab key stops at, and that the keys act on.
import ../rules/pitch { Pitch, pitch_count }
import ../state/workshop

// It follows the focus.
var last_visited = (0, Pitch.c)

// A beat and a pitch. If its bar is removed, it's on the last beat that's left.
pub live cell = (min(@last_visited.0, workshop.design.tune.notes.size - 1), @last_visited.1)
pub live id = id_of(@cell.0, @cell.1)

pub fn id_of(beat: Int, pitch: Pitch) -> HtmlName { "cell-{beat}-{pitch.name}" }

pub fn put_on(beat: Int, pitch: Pitch) { @last_visited = (beat, pitch) }

pub fn put_on_beat(beat: Int) { @last_visited.0 = beat }

// Rows are numbered as pitches are, from the lowest. It stops at the score's edges.
pub fn move_toward(beat: Int, row: Int) {
  last_beat = workshop.design.tune.notes.size - 1
  put_on(beat.clamp(0, last_beat), Pitch.all[row.clamp(0, pitch_count - 1)])
}
