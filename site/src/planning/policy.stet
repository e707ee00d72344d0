// Which chime to take off a hammer when another needs its place. Neither way is best for all tunes.
import ../rules/pitch { Pitch }
import ../rules/tune { Tune }

pub type Policy =
  // Leaves in place the chimes that will be wanted soonest.
  | keep_soonest
  // Leaves in place the chimes that have the most notes still to play.
  | keep_busiest

// Given what each hammer holds, returns their numbers, with the best for this beat's chime first.
pub fn Policy.choices(self, tune: Tune, beat: Int, held: [Pitch?]) -> List<Int> {
  ahead = tune.notes[beat + 1..]
  List.filled_by(held.size, hammer => hammer).sorted_by(hammer => @worth(held[hammer], ahead))
}

// A key by which the chime that's least worth keeping sorts first, after any empty hammer.
fn Policy.worth(self, chime: Pitch?, ahead: [Pitch?]) -> (Int, Int) {
  if chime is none { return (-1, 0) }
  uses = if self == :keep_busiest { ahead.count(note => note == chime) } else { 0 }
  (uses, -(ahead.find(chime) else ahead.size))
}
