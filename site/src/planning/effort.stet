// The limit on the planner's searches. It counts steps and not time, so that a design has the same
// plan on every machine. A step is a tick of scouting, or a tile and tick that steering visits.

const first_steps = 5000

// These come a beat at a time, so that one hard note can't use up the steps of those after it.
const steps_per_beat = 150

pub data OutOfSteps {}

pub type Effort { steps_left: Int }

pub fn Effort.new(steps: Int = first_steps) -> Effort { Effort { steps_left: steps } }

pub fn Effort.begin_beat(edit self) { @steps_left += steps_per_beat }

pub fn Effort.take_step(edit self) {
  if @steps_left == 0 { fail OutOfSteps {} }
  @steps_left -= 1
}
