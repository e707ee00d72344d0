// More steps than any search needs.
pub const plenty = 1_000_000_000

test "the longest tune has 14,600 steps in all" {
  var effort = Effort(melody_steps(63))
  for _ in 0..14_600 { effort.take_step() }
  expect effort.take_step() fails OutOfSteps {}
}
