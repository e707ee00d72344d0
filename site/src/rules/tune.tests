import ./samples { chord_after }

expect Tune.parse("Ce. (CG)", 6)?.notes
  == [Chord(Pitch.c), Chord(Pitch.high_e), rest, chord_after([:g, :c])]

expect Tune.parse(each("(CE...", "...(CE", "CE)...", "((CE))...", "(CE)..", "(C E)..."), 6) is none
expect Tune.parse("(CEG).(DF)E", 6)?.note_count() == 6
expect Tune.parse(each("", "CDE", "CDEFG", "CDEX", "C".repeat(68)), 6) is none

expect beats_per_minute(3) == 120 and beats_per_minute(6) == 60 and beats_per_minute(11) == 33

test "beats fall a pace apart, after the lead-in" {
  tune = Tune.parse("C.DE", 5) else panic("a valid tune")
  expect (tune.tick_of(0), tune.tick_of(3), tune.end()) == (24, 39, 44)
  expect tune.note_count() == 3
}

test "a tune has from one to sixteen bars" {
  var tune = Tune.parse("CDEF GABc", 6) else panic("a valid tune")
  for _ in 0..20 { tune.add_bar() }
  expect tune.letters() == "CDEFGABc" + ".".repeat(56)
  for _ in 0..20 { tune.remove_bar() }
  expect tune.letters() == "CDEF"
}

test "a tune reads back from its letters" (clicks: [List<Pitch>; 8], pace: Pace) {
  tune = Tune { notes: clicks.map(it => chord_after(it)), pace }
  expect Tune.parse(tune.letters(), pace) == tune
}
