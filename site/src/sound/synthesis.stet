// Works out the samples of each sound, as a sum of tones that die away.
import math { tau }
import random
import ./sounds { Sound }

pub const sample_rate = 48_000

// `decay` is the number of seconds in which the tone falls to about a third.
type Partial { hertz: F64, level: F64, decay: F64 }

// Each is a multiple of the chime's pitch, a level and a decay. The first two beat slowly against
// each other, and the last ones are out of tune with them, which is what sounds like metal.
const chime_modes = [
  (1.0, 0.24, 0.8),
  (1.003, 0.07, 0.9),
  (2.0, 0.06, 0.5),
  (2.76, 0.06, 0.25),
  (5.4, 0.03, 0.09),
  (8.93, 0.015, 0.03),
]

const clunk_modes = [(1.0, 0.3, 0.07), (1.47, 0.22, 0.05), (2.09, 0.18, 0.035), (3.3, 0.12, 0.02)]
const latch_modes = [(1.0, 0.018, 0.008), (1.7, 0.012, 0.005)]

fn partials_of(sound: Sound) -> List<Partial> {
  (root, modes) = match sound {
    :chime(pitch) => (pitch.hertz, chime_modes[..])
    :clunk => (140.0, clunk_modes[..])
    :latch => (1500.0, latch_modes[..])
  }

  modes.map(((ratio, level, decay)) => Partial { hertz: root * ratio, level, decay })
}

pub fn samples_of(sound: Sound) -> List<F32> {
  var samples = List.filled(if sound is :chime(_) { 4 * sample_rate } else { sample_rate / 2 }, 0.0)
  for partial in partials_of(sound) { add_partial(edit samples, partial) }

  // Both ends are faded, so that neither clicks.
  List.filled_by(samples.size, i => {
    envelope = min(F64(i) / 60.0, F64(samples.size - 1 - i) / 12_000.0)
    F32(samples[i] * min(envelope, 1.0))
  })
}

// Each sample of a dying sine wave follows from the two before it, which is far quicker than `sin`.
fn add_partial(edit samples: List<F64>, partial: Partial) {
  turn = tau * partial.hertz / F64(sample_rate)
  kept = (-1.0 / (partial.decay * F64(sample_rate))).exp()
  feedback = 2.0 * kept * turn.cos()
  var current = 0.0, next = partial.level * kept * turn.sin()
  for edit sample in samples {
    sample += current
    (current, next) = (next, feedback * next - kept * kept * current)
    if current.abs() + next.abs() < 0.000_001 { break }
  }
}

// The echo of a large, bare room, which is noise that fades. Each ear needs a seed of its own.
pub fn room_echo(rate: Int, seed: u32) -> List<F32> {
  var noise = random.new(seed)
  List.filled_by(2 * rate, i => F32((noise.float() - 0.5) * (-3.5 * F64(i) / F64(rate)).exp()))
}
