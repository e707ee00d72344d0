// Which chime to take off a hammer when another needs its place. Neither way is best for all tunes.
import ../rules/pitch { Pitch }
import ../rules/tune { Note }

pub type Policy =
  // Leaves in place the chimes that will be wanted soonest.
  | keep_soonest
  // Leaves in place the chimes that have the most notes still to play.
  | keep_busiest

// Given the notes to come and what each hammer holds, returns the hammers' numbers, with the best
// for a new chime first.
pub fn Policy.choices(self, ahead: [Note], held: [Pitch?]) -> List<Int> {
  List.filled_by(held.size, hammer => hammer).sorted_by(hammer => @worth(held[hammer], ahead))
}

// A key by which the chime that's least worth keeping sorts first, after any empty hammer.
fn Policy.worth(self, chime: Pitch?, ahead: [Note]) -> (Int, Int) {
  if chime is none { return (-1, 0) }
  uses = if self == :keep_busiest { ahead.count(note => note.pitch == chime) } else { 0 }
  (uses, -(ahead.find_where(note => note.pitch == chime) else ahead.size))
}
