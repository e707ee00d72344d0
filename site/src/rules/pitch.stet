// The warehouse has one chime for each of these pitches, which run up the scale of C major.
// `letter` stands for the chime where a tune or a floor is written as text.
pub table Pitch | label: Str | letter: u8 | hertz: F64 | color: Literal {
  c             | "C"        | 'C'        | 523.25     | "#ff8a7a"
  d             | "D"        | 'D'        | 587.33     | "#ffb061"
  e             | "E"        | 'E'        | 659.26     | "#f7dc62"
  f             | "F"        | 'F'        | 698.46     | "#b4e26a"
  g             | "G"        | 'G'        | 783.99     | "#62dca2"
  a             | "A"        | 'A'        | 880.0      | "#5bd8e6"
  b             | "B"        | 'B'        | 987.77     | "#7db4ff"
  high_c        | "C′"       | 'c'        | 1046.5     | "#ada0ff"
  high_d        | "D′"       | 'd'        | 1174.66    | "#dc9bfa"
  high_e        | "E′"       | 'e'        | 1318.51    | "#ff9fd0"
}

pub const pitch_count = Pitch.all.size

pub fn Pitch.from_letter(letter: u8) -> Pitch? {
  Pitch.all.first_where(pitch => pitch.letter == letter)
}

test "each chime is tuned to its step of the major scale" {
  for i, semitones in [3, 5, 7, 8, 10, 12, 14, 15, 17, 19] {
    expect (Pitch.all[i].hertz - 440.0 * 2.0.pow(F64(semitones) / 12.0)).abs() < 0.01
  }
}
