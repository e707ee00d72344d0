// All the limits on the planner's searches. They count steps and not time, so that a design has the
// same plan on every machine. A step is a tick of scouting, or steering's visit to a tile and tick.
//
// They're seldom reached. Of 10,000 generated designs without chords or swing, 26 had a note that
// was too crowded, and 8 had more clunks than with no limit. Of 1,000 with 16 slow bars and four to
// six robots, 14 and 7 did. Of the 10,000 with harmony added, 114 had a note that was too crowded,
// and in 10 the harmony's steps ran out altogether.

// Each policy's plan for the melody alone starts with this many steps.
const first_steps = 5000

// These come a beat at a time, so that one hard note can't use up the steps of those after it.
const steps_per_beat = 150

// A tune with chords is then planned once more, in at most this many steps.
pub const harmony_steps = 60_000

// If they run short, it gets this many more to finish the melody after the harmony that did fit.
pub const salvage_steps = 40_000

// In both of those, a note's search may take this many steps more than it did in the melody's plan.
const steps_per_search = 2500

// Each note also counts as this many steps, for the work that isn't searching.
pub const steps_per_note = 10

// The most that a melody's searches may take, up to the end of this beat.
pub fn melody_steps(beat: Int) -> Int { first_steps + (beat + 1) * steps_per_beat }

// The most that a melody note's search may take among harmony, given what it took alone.
pub fn rebooking_steps(steps_alone: Int) -> Int { steps_alone + steps_per_search }

pub data OutOfSteps {}

// The steps for one note's search.
pub type Effort { pub readonly steps_left: Int }

pub fn Effort.new(steps: Int) -> Effort { Effort { steps_left: steps } }

pub fn Effort.take_step(edit self) {
  if @steps_left == 0 { fail OutOfSteps {} }
  @steps_left -= 1
}

// The steps for all the searches that fit the harmony in, or for all that salvage it.
pub type Budget { most_steps: Int, spent: Int = 0 }

pub fn Budget.new(most_steps: Int) -> Budget { Budget { most_steps } }

pub fn Budget.steps_left(self) -> Int { @most_steps - @spent }

// Pays for a note whose search took this many steps.
pub fn Budget.spend(edit self, steps: Int) {
  @spent += steps + steps_per_note
  if @spent >= @most_steps { fail OutOfSteps {} }
}

// The most that a harmony note's search may take, once so many of the tune's notes are reached.
// Harmony may use a third of the budget from the start, and another third comes a note at a time,
// so that a hard passage can't starve those after it. The last third is kept for saving the melody.
pub fn Budget.steps_for_harmony(self, reached: Int, note_count: Int) -> Int {
  third = @most_steps / 3
  (third + third * reached / note_count - @spent).clamp(0, steps_per_search)
}
