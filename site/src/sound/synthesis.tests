import ../rules/pitch { Pitch }

// How strongly the first tenth of a second has this frequency in it.
fn strength(samples: [F32], hertz: F64) -> F64 {
  var sine = 0.0, cosine = 0.0
  for i, sample in samples[..4800] {
    angle = tau * hertz * F64(i) / 48_000.0
    sine += F64(sample) * angle.sin()
    cosine += F64(sample) * angle.cos()
  }

  sine.hypot(cosine) / 2400.0
}

test "a chime sounds at its own pitch, and is still ringing after a second" (pitch: Pitch) {
  samples = samples_of(:chime(pitch))
  expect Pitch.all.filter(other => strength(samples, other.hertz) > 0.1) == [pitch]
  expect strength(samples[48_000..], pitch.hertz) > 0.03
}

test "a clunk is loud, short and unlike any chime" {
  samples = samples_of(:clunk)
  expect samples.any(sample => sample > 0.3)
  expect samples[19_200..].all(sample => sample.abs() < 0.002)
  expect Pitch.all.all(pitch => strength(samples, pitch.hertz) < 0.02)
}

test "no sound clips, or starts or ends with a click" {
  samples = samples_of(each(Sound.clunk, Sound.latch, Sound.chime(:c), Sound.chime(:high_e)))
  expect samples.all(sample => sample.abs() < 0.9)
  expect samples[0] == 0.0 and samples[samples.size - 1] == 0.0
}
