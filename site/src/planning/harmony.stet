// Books a tune with chords, without losing any note that rings when its melody is booked alone.
//
// It goes through the notes in order, and takes two kinds of liberty with the melody's plan. It
// books harmony, and it chooses a melody note's hammer with the harmony in mind. When that loses a
// melody note, it goes back to the liberty that's to blame, and carries on without it. With no
// liberties at all, it would repeat the melody's own plan.
//
// If the steps run short, it also proposes to keep the harmony of an opening that it had already
// booked, and to play just the melody from there on.
import ../rules/floor { Floor }
import ../rules/tune { Note, Tune }
import ./dispatch { Attempt, Bookings, Miss, Proposal }
import ./distances { Distances }
import ./effort { Budget, OutOfSteps, rebooking_steps, salvage_steps }
import ./policy { Policy }

// The bookings just before a liberty was taken with the note numbered `at`.
type Liberty { at: Int, before: Bookings }

// The bookings for the notes before the one numbered `next`.
type Opening { next: Int, bookings: Bookings }

type Arranger {
  tune: Tune,
  notes: List<Note>,
  melody: List<Note>,
  // How the melody was planned alone, and what came of it.
  policy: Policy,
  alone: Proposal,
  budget: Budget,
  // The number of notes that it has got as far as.
  reached: Int = 0,
}

// `alone` is the policy's proposal for the melody. This returns one proposal for the whole tune,
// and then a salvaged one if there is one. Only their shows can tell which has fewer clunks.
pub fn harmonize(
  floor: Floor,
  distances: Distances,
  tune: Tune,
  policy: Policy,
  alone: Proposal,
  most_steps: Int,
) -> List<Proposal> {
  (notes, melody) = (tune.in_order(), tune.melody().in_order())
  var arranger = Arranger { tune, notes, melody, policy, alone, budget: Budget(most_steps) }
  var openings = List<Opening>()
  whole = arranger.arrange(Bookings(floor, distances), edit openings) catch OutOfSteps(_) {
    forgo_harmony(floor, distances, tune, alone)
  }

  ran_short = whole.misses.any((note, miss) => miss == :crowded and not tune.is_melody(note))
  if not ran_short { return [whole] }
  if arranger.salvage(openings) is some(salvaged) { [whole, salvaged] } else { [whole] }
}

// The melody's own orders, with all the harmony given up.
pub fn forgo_harmony(floor: Floor, distances: Distances, tune: Tune, alone: Proposal) -> Proposal {
  var bookings = Bookings(floor, distances)
  bookings.misses = alone.misses
  for note in tune.in_order() {
    if not tune.is_melody(note) { give_up(edit bookings, note) }
  }

  Proposal { orders: alone.orders, misses: bookings.misses }
}

fn give_up(edit bookings: Bookings, note: Note) {
  bookings.misses[note] = if bookings.is_walled_off(note.pitch) { :walled_off } else { :crowded }
}

// It adds to `openings` each time that it fits a harmony note in, even if it later takes that back.
fn Arranger.arrange(edit self, take bookings: Bookings, edit openings: List<Opening>) -> Proposal {
  var liberties = List<Liberty>(), at = 0
  while at < @notes.size {
    @reached = max(@reached, at + 1)
    if @book_freely(edit bookings, at) is some(liberty) { liberties.push(liberty) }
    if @has_lost_melody(bookings, at) {
      blamed = @blame(liberties, at)
      at = liberties[blamed].at
      bookings = copy liberties[blamed].before
      liberties.truncate(blamed)
      @book_plainly(edit bookings, at)
      if not @tune.is_melody(@notes[at]) { bookings.misses[@notes[at]] = :gave_way }
    } else if @is_booked_harmony(bookings, @notes[at]) {
      openings.push(Opening { next: at + 1, bookings: copy bookings })
    }

    at += 1
  }

  Proposal { orders: bookings.orders(), misses: bookings.misses }
}

fn Arranger.is_booked_harmony(self, bookings: Bookings, note: Note) -> Bool {
  not @tune.is_melody(note) and not bookings.misses.has(note)
}

// Books a note as best suits the whole tune, and returns the liberty that it took, if any.
fn Arranger.book_freely(edit self, edit bookings: Bookings, at: Int) -> Liberty? {
  note = @notes[at]
  choices = bookings.choices(@policy, @notes[at + 1..])
  is_melody = @tune.is_melody(note)
  spare_steps = @budget.steps_for_harmony(@reached, @notes.size)
  if is_melody
      and (spare_steps == 0
        or bookings.is_up(note.pitch)
        or choices == @plain_choices(bookings, note)) {
    @book_plainly(edit bookings, at)
    return none
  }

  liberty = Liberty { at, before: copy bookings }
  steps = if is_melody { @steps_for_melody(note) } else { spare_steps }
  miss = @provide(edit bookings, note, choices, steps)
  if is_melody or miss is none { liberty } else { none }
}

// Books a melody note as the melody's own plan would, and passes over harmony.
fn Arranger.book_plainly(edit self, edit bookings: Bookings, at: Int) {
  note = @notes[at]
  if @tune.is_melody(note) {
    _ = @provide(edit bookings, note, @plain_choices(bookings, note), @steps_for_melody(note))
  }
}

fn Arranger.plain_choices(self, bookings: Bookings, note: Note) -> List<Int> {
  next = @melody.partition_point(other => other.beat <= note.beat)
  bookings.choices(@policy, @melody[next..])
}

fn Arranger.provide(
  edit self,
  edit bookings: Bookings,
  note: Note,
  choices: [Int],
  steps: Int,
) -> Miss? {
  attempt = bookings.provide(@tune, note, choices, min(steps, @budget.steps_left()))
  @budget.spend(attempt.steps)
  attempt.miss
}

// A note that was too crowded isn't searched for again, since finding it would upset what follows.
fn Arranger.steps_for_melody(self, note: Note) -> Int {
  attempt = @attempt_at(note)
  if attempt.miss == :crowded { 0 } else { rebooking_steps(attempt.steps) }
}

fn Arranger.attempt_at(self, note: Note) -> read Attempt {
  @alone.attempts.get(note) else panic("every melody note was attempted")
}

// Whether a note that rings in the melody's own plan is lost, now that the one numbered `at` is
// booked. If that plan also missed it at first, a later booking has until the end to mend it.
fn Arranger.has_lost_melody(self, bookings: Bookings, at: Int) -> Bool {
  if at == @notes.size - 1 {
    return @melody.any(note => bookings.misses.has(note) and not @alone.misses.has(note))
  }

  note = @notes[at]
  @tune.is_melody(note) and bookings.misses.has(note) and @attempt_at(note).miss is none
}

// Finds a liberty such that the melody can get past the note numbered `at` from just before it, but
// not from just after. It's nearly always a recent one, so the search starts there.
fn Arranger.blame(edit self, liberties: [Liberty], at: Int) -> Int {
  var safe = 0, unsafe = liberties.size, stride = 1
  while unsafe - safe > 1 {
    middle = max(unsafe - stride, (safe + unsafe) / 2)
    if @can_save_melody(liberties[middle], at) { safe = middle } else { unsafe = middle }
    stride = min(2 * stride, liberties.size)
  }

  safe
}

fn Arranger.can_save_melody(edit self, from: Liberty, last: Int) -> Bool {
  var bookings = copy from.before
  for at in from.at..=last {
    @book_plainly(edit bookings, at)
    if @has_lost_melody(bookings, at) { return false }
  }

  true
}

// Looks for the opening with the most harmony after which the melody can be finished. One may fail
// where those on both sides of it succeed, so halving wouldn't find it.
fn Arranger.salvage(edit self, take openings: List<Opening>) -> Proposal? {
  @budget = Budget(salvage_steps)
  openings.sort_by(it => (@harmony_in(it), -it.next))

  // The first is closest to the melody's own plan, so it's tried while there are sure to be steps.
  least = @finish(try openings.first()) catch OutOfSteps(_) { return none }
  var at = openings.size - 1
  while at > 0 {
    steps_left = @budget.steps_left()
    finished = @finish(openings[at]) catch OutOfSteps(_) { break }
    if finished is not none { return finished }

    // It passes over as large a share of the openings as that one took of the steps.
    at -= 1 + at * (steps_left - @budget.steps_left()) / steps_left
  }

  least
}

fn Arranger.harmony_in(self, opening: Opening) -> Int {
  @notes[..opening.next].count(note => @is_booked_harmony(opening.bookings, note))
}

// Books the rest of the melody and gives up the rest of the harmony, or returns none if a melody
// note is lost. Each tries the hammer that it has in the melody's own plan first, to rejoin that.
fn Arranger.finish(edit self, opening: Opening) -> Proposal? {
  var bookings = copy opening.bookings
  for at in opening.next..@notes.size {
    note = @notes[at]
    if @tune.is_melody(note) {
      own = @attempt_at(note).hammer
      choices = @plain_choices(bookings, note).sorted_by(hammer => hammer != own)
      _ = @provide(edit bookings, note, choices, @steps_for_melody(note))
    } else {
      give_up(edit bookings, note)
    }

    if @has_lost_melody(bookings, at) { return none }
  }

  Proposal { orders: bookings.orders(), misses: bookings.misses }
}
