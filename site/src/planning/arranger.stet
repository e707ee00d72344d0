// Books the notes of a tune with chords one at a time, guided by the plan that its melody has
// alone. harmony.stet and salvage.stet each use one, and decide which notes to book.
import ../rules/tune { Note, Tune }
import ./dispatch { Attempt, Bookings, Proposal }
import ./effort { Budget, rebooking_steps }
import ./policy { Policy }
import ./reasons { Miss }

// The bookings for the notes before the one numbered `next`, from which a search can carry on.
pub data Checkpoint { next: Int, bookings: Bookings }

// Which hammer a melody note tries first, when there's no harmony to think of.
pub type Preference =
  // The policy's choice, which is how the melody's own plan chose.
  | by_policy
  // The one that it has in the melody's own plan, so as to rejoin that plan after some harmony.
  | own_hammer

pub type Arranger {
  pub readonly tune: Tune,
  // Notes are numbered by their place in this list.
  pub readonly notes: List<Note>,
  melody: List<Note>,
  // How the melody was planned alone, and what came of it.
  pub readonly policy: Policy,
  alone: Proposal,
  pub readonly budget: Budget,
}

pub fn Arranger.new(tune: Tune, policy: Policy, alone: Proposal, most_steps: Int) -> Arranger {
  (notes, melody) = (tune.in_order(), tune.melody().in_order())
  Arranger { tune, notes, melody, policy, alone, budget: Budget(most_steps) }
}

// Fails with OutOfSteps if this uses up the budget, and so does everything that books a note.
pub fn Arranger.provide(
  edit self,
  edit bookings: Bookings,
  note: Note,
  choices: [Int],
  steps: Int,
) -> Miss? {
  attempt = bookings.provide(@tune, note, choices, min(steps, @budget.steps_left()))
  @budget.spend(attempt.steps)
  attempt.miss
}

// Books a melody note with no thought for the harmony, and passes over a harmony note.
pub fn Arranger.book_plainly(
  edit self,
  edit bookings: Bookings,
  at: Int,
  preference: Preference = :by_policy,
) {
  note = @notes[at]
  if not @tune.is_melody(note) { return }
  var choices = @plain_choices(bookings, note)
  if preference == :own_hammer {
    own = @attempt_at(note).hammer
    choices.sort_by(hammer => hammer != own)
  }

  _ = @provide(edit bookings, note, choices, @steps_for_melody(note))
}

// Books just the melody, up to the note numbered `last`. Returns none if a note of it is lost.
pub fn Arranger.book_melody(
  edit self,
  from: Checkpoint,
  last: Int,
  preference: Preference,
) -> Bookings? {
  var bookings = copy from.bookings
  for at in from.next..=last {
    @book_plainly(edit bookings, at, preference: preference)
    if @has_lost_melody(bookings, at) { return none }
  }

  bookings
}

// The hammers in the order that the policy would try them if there were no harmony.
pub fn Arranger.plain_choices(self, bookings: Bookings, note: Note) -> List<Int> {
  next = @melody.partition_point(other => other.beat <= note.beat)
  bookings.choices(@policy, @melody[next..])
}

// A note that was too crowded isn't searched for again, since finding it would upset what follows.
pub fn Arranger.steps_for_melody(self, note: Note) -> Int {
  attempt = @attempt_at(note)
  if attempt.miss == :out_of_steps { 0 } else { rebooking_steps(attempt.steps) }
}

// Whether a note that rings in the melody's own plan is lost, now that the one numbered `at` is
// booked. If that plan also missed it at first, a later booking has until the end to mend it.
pub fn Arranger.has_lost_melody(self, bookings: Bookings, at: Int) -> Bool {
  if at == @notes.size - 1 {
    return @melody.any(note => bookings.misses.has(note) and not @alone.misses.has(note))
  }

  note = @notes[at]
  @tune.is_melody(note) and bookings.misses.has(note) and @attempt_at(note).miss is none
}

pub fn Arranger.is_booked_harmony(self, bookings: Bookings, note: Note) -> Bool {
  not @tune.is_melody(note) and not bookings.misses.has(note)
}

fn Arranger.attempt_at(self, note: Note) -> read Attempt {
  @alone.attempts.get(note) else panic("every melody note was attempted")
}
