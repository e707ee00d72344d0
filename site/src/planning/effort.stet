// The limit on the planner's searches. It counts steps and not time, so that a design has the same
// plan on every machine. A step is a tick of scouting, or a tile and tick that steering visits.

const first_steps = 5000

// These come a beat at a time, so that one hard note can't use up the steps of those after it.
const steps_per_beat = 150

// The most that a melody's searches may take, up to the end of this beat.
pub fn melody_steps(beat: Int) -> Int { first_steps + (beat + 1) * steps_per_beat }

// A tune with chords is then planned once more, in at most this many steps.
pub const harmony_steps = 60_000

// If they run short, it gets this many more to finish the melody after the harmony that did fit.
pub const salvage_steps = 40_000

pub data OutOfSteps {}

pub type Effort { pub readonly steps_left: Int }

pub fn Effort.new(steps: Int) -> Effort { Effort { steps_left: steps } }

pub fn Effort.take_step(edit self) {
  if @steps_left == 0 { fail OutOfSteps {} }
  @steps_left -= 1
}
