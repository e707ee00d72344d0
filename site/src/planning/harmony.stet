// Books a tune with chords, without losing any note that rings when its melody is booked alone.
//
// It goes through the notes in order, and takes two kinds of liberty with the melody's plan. It
// books harmony, and it chooses a melody note's hammer with the harmony in mind. When that loses a
// melody note, it goes back to the liberty that's to blame, and carries on without it. With no
// liberties at all, it would repeat the melody's own plan.
import ../rules/floor { Floor }
import ../rules/tune { Tune }
import ./arranger { Arranger, Checkpoint }
import ./dispatch { Bookings, Proposal }
import ./distances { Distances }
import ./effort { OutOfSteps, salvage_steps }
import ./policy { Policy }
import ./salvage { give_up_harmony, salvage }

// Only the shows of these two can tell which has fewer clunks.
pub data Harmonies {
  // From the search through the whole tune, or the melody's own orders if that ran out of steps.
  whole: Proposal,
  // Looked for only if `whole` gave up some harmony for want of steps.
  salvaged: Proposal?,
}

type Search {
  arranger: Arranger,
  bookings: Bookings,
  // The moment just before each liberty that still stands.
  liberties: List<Checkpoint> = [],
  // The moment just after each harmony note was fitted in, even if it was later taken back.
  openings: List<Checkpoint> = [],
  // The number of notes that it has got as far as.
  reached: Int = 0,
}

// What a search comes to. It has no proposal if the steps ran out.
type Arrangement { proposal: Proposal?, openings: List<Checkpoint> }

// `alone` is the policy's proposal for the melody.
pub fn harmonize(
  floor: Floor,
  distances: Distances,
  tune: Tune,
  policy: Policy,
  alone: Proposal,
  most_steps: Int,
) -> Harmonies {
  Arrangement { proposal, openings } =
    arrange(Arranger(tune, policy, alone, most_steps), Bookings(floor, distances))
  whole = proposal else give_up_harmony(alone, tune)
  ran_short = whole.misses.any((note, miss) => miss == :out_of_steps and not tune.is_melody(note))
  if not ran_short { return Harmonies { whole, salvaged: none } }
  Harmonies { whole, salvaged: salvage(Arranger(tune, policy, alone, salvage_steps), openings) }
}

fn arrange(take arranger: Arranger, take bookings: Bookings) -> Arrangement {
  var search = Search { arranger, bookings }, at = 0
  while at < search.arranger.notes.size {
    at = search.take_on(at) catch OutOfSteps(_) {
      return Arrangement { proposal: none, openings: search.openings }
    }
  }

  Arrangement { proposal: search.bookings.proposal(), openings: search.openings }
}

// Books the note numbered `at`, and returns the number of the next, which is earlier if it had to
// go back.
fn Search.take_on(edit self, at: Int) -> Int {
  @reached = max(@reached, at + 1)
  @book_freely(at)
  if @arranger.has_lost_melody(@bookings, at) { return @take_back(@blame(at)) + 1 }
  if @arranger.is_booked_harmony(@bookings, @arranger.notes[at]) {
    @openings.push(Checkpoint { next: at + 1, bookings: copy @bookings })
  }

  at + 1
}

// Books a note as best suits the whole tune, which may be to take a liberty.
fn Search.book_freely(edit self, at: Int) {
  note = @arranger.notes[at]
  choices = @bookings.choices(@arranger.policy, @arranger.notes[at + 1..])
  is_melody = @arranger.tune.is_melody(note)
  spare_steps = @arranger.budget.steps_for_harmony(@reached, @arranger.notes.size)
  if is_melody
      and (spare_steps == 0
        or @bookings.is_up(note.pitch)
        or choices == @arranger.plain_choices(@bookings, note)) {
    return @arranger.book_plainly(edit @bookings, at)
  }

  liberty = Checkpoint { next: at, bookings: copy @bookings }
  steps = if is_melody { @arranger.steps_for_melody(note) } else { spare_steps }
  miss = @arranger.provide(edit @bookings, note, choices, steps)
  if is_melody or miss is none { @liberties.push(liberty) }
}

// Finds a liberty such that the melody can get past the note numbered `at` from just before it, but
// not from just after. It's nearly always a recent one, so the search starts there.
fn Search.blame(edit self, at: Int) -> Int {
  var safe = 0, unsafe = @liberties.size, stride = 1
  while unsafe - safe > 1 {
    middle = max(unsafe - stride, (safe + unsafe) / 2)
    is_saved = @arranger.book_melody(@liberties[middle], at, :by_policy) is not none
    if is_saved { safe = middle } else { unsafe = middle }
    stride = min(2 * stride, @liberties.size)
  }

  safe
}

// Goes back to a liberty's note, and does without the liberty. Returns that note's number.
fn Search.take_back(edit self, liberty: Int) -> Int {
  at = @liberties[liberty].next
  @bookings = copy @liberties[liberty].bookings
  @liberties.truncate(liberty)
  note = @arranger.notes[at]
  if @arranger.tune.is_melody(note) {
    @arranger.book_plainly(edit @bookings, at)
  } else {
    @bookings.misses[note] = :taken_back
  }

  at
}
