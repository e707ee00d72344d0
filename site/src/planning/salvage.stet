// When the steps for harmony run short, this keeps the harmony of an opening that had already been
// booked, and plays just the melody from there on.
import ../rules/tune { Tune }
import ./arranger { Arranger, Checkpoint }
import ./dispatch { Proposal }
import ./effort { OutOfSteps }

// Looks for the opening with the most harmony after which the melody can be finished. One may fail
// where those on both sides of it succeed, so halving wouldn't find it.
pub fn salvage(take arranger: Arranger, take openings: List<Checkpoint>) -> Proposal? {
  openings.sort_by(it => (harmony_in(arranger, it), -it.next))

  // The first is closest to the melody's own plan, so it's tried while there are sure to be steps.
  least = finish(edit arranger, try openings.first()) catch OutOfSteps(_) { return none }
  var at = openings.size - 1
  while at > 0 {
    steps_left = arranger.budget.steps_left()
    finished = finish(edit arranger, openings[at]) catch OutOfSteps(_) { break }
    if finished is not none { return finished }

    // It passes over as large a share of the openings as that one took of the steps.
    at -= 1 + at * (steps_left - arranger.budget.steps_left()) / steps_left
  }

  least
}

fn harmony_in(arranger: Arranger, opening: Checkpoint) -> Int {
  arranger.notes[..opening.next].count(note => arranger.is_booked_harmony(opening.bookings, note))
}

// Books the rest of the melody and gives up the rest of the harmony, unless that loses the melody.
fn finish(edit arranger: Arranger, opening: Checkpoint) -> Proposal? {
  bookings = try arranger.book_melody(opening, arranger.notes.size - 1, :own_hammer)
  give_up_harmony(bookings.proposal(), arranger.tune, from: opening.next)
}

// Takes a proposal that has only the melody from the note numbered `from` on, and marks the harmony
// there as missed.
pub fn give_up_harmony(take proposal: Proposal, tune: Tune, from: Int = 0) -> Proposal {
  for note in tune.in_order()[from..] {
    if not tune.is_melody(note) { proposal.misses[note] = :out_of_steps }
  }

  proposal
}
