import ./samples { chord_after }

expect Tune.parse("Ce. (CG)", 6)?.notes
  == [Chord(Pitch.c), Chord(Pitch.high_e), rest, chord_after([:g, :c])]

expect Tune.parse(each("(CE...", "...(CE", "CE)...", "((CE))...", "(CE)..", "(C E)..."), 6) is none
expect Tune.parse("(CEG).(DF)E", 6)?.note_count() == 6
expect Tune.parse(each("", "CDE", "CDEFG", "CDEX", "C".repeat(68)), 6) is none

expect beats_per_minute(3) == 120 and beats_per_minute(6) == 60 and beats_per_minute(11) == 33

test "beats fall a pace apart, after the lead-in" {
  tune = Tune.parse("C.DE", 5) else panic("a valid tune")
  expect (tune.tick_of(0), tune.tick_of(3), tune.end()) == (24, 39, 44)
  expect tune.note_count() == 3
}

test "swing delays the second and fourth beats by a third of a beat, to the nearest tick" {
  (pace, late) =
    each((3, 1), (4, 1), (5, 2), (6, 2), (7, 2), (8, 3), (9, 3), (10, 3), (11, 4), (12, 4))
  tune = Tune { notes: List.filled(8, rest), pace, is_swung: true }
  expect List.filled_by(8, beat => tune.tick_of(beat) - 24 - beat * pace)
    == [0, late, 0, late, 0, late, 0, late]
  expect tune.end() == 24 + 8 * pace
}

test "a beat lasts until the next is struck" {
  tune = Tune { notes: List.filled(4, rest), pace: 3, is_swung: true }
  expect List.filled_by(14, i => tune.beat_at(23 + i))
    == [-1, 0, 0, 0, 0, 1, 1, 2, 2, 2, 2, 3, 3, 4]
}

test "a tune has from one to sixteen bars" {
  var tune = Tune.parse("CDEF GABc", 6) else panic("a valid tune")
  for _ in 0..20 { tune.add_bar() }
  expect tune.letters() == "CDEFGABc" + ".".repeat(56)
  for _ in 0..20 { tune.remove_bar() }
  expect tune.letters() == "CDEF"
}

test "a tune reads back from its letters" (clicks: [List<Pitch>; 8], pace: Pace) {
  tune = Tune { notes: clicks.map(it => chord_after(it)), pace }
  expect Tune.parse(tune.letters(), pace) == tune
}
