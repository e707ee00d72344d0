expect Tune.parse("Ce. G", 6)?.notes == [some(Pitch.c), some(Pitch.high_e), none, some(Pitch.g)]
expect Tune.parse(each("", "CDE", "CDEFG", "CDEX", "C".repeat(68)), 6) is none

expect beats_per_minute(3) == 120 and beats_per_minute(6) == 60 and beats_per_minute(11) == 33

test "beats fall a pace apart, after the lead-in" {
  tune = Tune.parse("C.DE", 5) else panic("a valid tune")
  expect (tune.tick_of(0), tune.tick_of(3), tune.end()) == (24, 39, 44)
  expect tune.note_count() == 3
}

test "a tune has from one to sixteen bars" {
  var tune = Tune.parse("CDEF GABc", 6) else panic("a valid tune")
  for _ in 0..20 { tune.add_bar() }
  expect tune.letters() == "CDEFGABc" + ".".repeat(56)
  for _ in 0..20 { tune.remove_bar() }
  expect tune.letters() == "CDEF"
}

test "a tune reads back from its letters" (notes: [Pitch?; 8], pace: Pace) {
  tune = Tune { notes: notes[..], pace }
  expect Tune.parse(tune.letters(), pace) == tune
}
