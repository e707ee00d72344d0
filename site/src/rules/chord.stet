// What one beat holds: a rest, a note, or several notes that sound together.
import ./pitch { Pitch }

const most_notes = 4

// The first pitch is the melody, and any others are harmony.
pub type Chord { pub readonly pitches: List<Pitch> }
  claim @pitches.size <= 4
  // They run from high to low, so none is there twice.
  claim every later in 0..@pitches.size {
    every earlier in 0..later { Int(@pitches[earlier]) > Int(@pitches[later]) }
  }

pub const rest = Chord { pitches: [] }

// A single note, or a rest for none.
pub fn Chord.new(note: Pitch?) -> Chord {
  claim every pitch: Pitch { result.has(pitch) == (note == pitch) }

  Chord { pitches: if note is some(pitch) { [pitch] } else { [] } }
}

pub fn Chord.has(self, pitch: Pitch) -> Bool { @pitches.has(pitch) }

pub fn Chord.melody(self) -> Pitch? {
  claim (result is none) == @pitches.is_empty()
  claim if result is some(top) {
    @has(top) and every pitch in @pitches { Int(pitch) <= Int(top) }
  }

  @pitches.first()
}

// This chord with one note written or erased, or none if that would be a fifth.
pub fn Chord.toggled(self, pitch: Pitch) -> Chord? {
  claim (result is none) == (@pitches.size == 4 and not @has(pitch))
  claim if result is some(chord) {
    every other: Pitch { chord.has(other) == (@has(other) != (other == pitch)) }
  }

  var pitches = copy @pitches
  if pitches.find(pitch) is some(at) {
    _ = pitches.remove(at)
  } else {
    if pitches.size == most_notes { return none }
    pitches.insert(pitches.find_where(other => Int(other) < Int(pitch)) else pitches.size, pitch)
  }

  Chord { pitches }
}

// Reads what's between a chord's parentheses, which is two to four different notes in any order.
pub fn Chord.parse(letters: [u8]) -> Chord? {
  var chord = rest
  for letter in letters {
    pitch = try Pitch.from_letter(letter)
    if chord.has(pitch) { return none }
    chord = try chord.toggled(pitch)
  }

  if letters.size >= 2 { chord } else { none }
}

// Such as ".", "C" or "(CEG)".
pub fn Chord.letters(self) -> Text {
  rising = @pitches.reversed().map(pitch => "{Char(pitch.letter)}").join("")
  match @pitches.size {
    0 => "."
    1 => rising
    else => "({rising})"
  }
}
