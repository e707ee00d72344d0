import ../rules/samples { tune_of }

test "each policy gives up its own choice of chime, after an empty hammer and an unwanted one" {
  ahead = tune_of(".C.D DD..", 6).in_order()
  held: List<Pitch?> = [Pitch.c, Pitch.d, Pitch.e, none]
  expect Policy.keep_soonest.choices(ahead, held) == [3, 2, 1, 0]
  expect Policy.keep_busiest.choices(ahead, held) == [3, 2, 0, 1]
}
