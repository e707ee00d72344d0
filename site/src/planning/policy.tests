import ../rules/samples { tune_of }

test "each policy gives up its own choice of chime, after an empty hammer and an unwanted one" {
  tune = tune_of("GC.D DD..", 6)
  held: List<Pitch?> = [Pitch.c, Pitch.d, Pitch.e, none]
  expect Policy.keep_soonest.choices(tune, 0, held) == [3, 2, 1, 0]
  expect Policy.keep_busiest.choices(tune, 0, held) == [3, 2, 0, 1]
}
