// More steps than any search needs.
pub const plenty = 1_000_000_000

test "the longest tune has 14,600 steps in all" {
  var effort = Effort(melody_steps(63))
  for _ in 0..14_600 { effort.take_step() }
  expect effort.take_step() fails OutOfSteps {}
}

test "harmony may use a third of a budget at once, and never the last third" {
  var budget = Budget(9000)
  expect budget.steps_for_harmony(0, 10) == 2500
  budget.spend(2990)
  expect [0, 1, 10].map(reached => budget.steps_for_harmony(reached, 10)) == [0, 300, 2500]
  budget.spend(2990)
  expect budget.steps_for_harmony(10, 10) == 0 and budget.steps_left() == 3000
  expect budget.spend(2990) fails OutOfSteps {}
}
