expect Chord.parse(each("CEG", "GCE", "GEC"))?.pitches == [Pitch.g, Pitch.e, Pitch.c]
expect Chord.parse(each("", "C", "CC", "CEC", "C.", "C E", "C(E", "CDEFG", "CX")) is none

expect Chord.parse("cGCE")?.letters() == "(CEGc)"
expect Chord(Pitch.high_e).letters() == "e" and rest.letters() == "."

test "clicks leave the notes that a plain set of at most four would have" (clicks: [Pitch]) {
  var chord = rest, written = Set<Pitch>()
  for pitch in clicks {
    is_refused = written.size == 4 and not written.has(pitch)
    expect (chord.toggled(pitch) is none) == is_refused
    chord = chord.toggled(pitch) else continue
    if written.has(pitch) { _ = written.swap_remove(pitch) } else { written.add(pitch) }
    rising = Pitch.all.filter(it => written.has(it))
    expect chord.pitches == rising.reversed() and chord.melody() == rising.last()
  }
}
