// The notes to play, and the clock that they share with the robots.
import ./chord { Chord, rest }
import ./pitch { Pitch }

// Time is counted in ticks. A robot drives one tile or hands over one chime in a tick, whatever the
// tempo, which is why a gentler tempo gets more delivered.
pub const ticks_per_second = 6

// The robots get this many ticks to load the hammers before the first beat.
pub const lead_in = 4 * ticks_per_second

pub const beats_per_bar = 4
pub const most_beats = 16 * beats_per_bar

pub const fastest_pace = 3
pub const slowest_pace = 12

// The number of ticks in a beat.
pub type Pace = Int where fastest_pace <= it <= slowest_pace

// `notes` has a chord for each beat.
pub data Tune { notes: List<Chord>, pace: Pace, is_swung: Bool = false }
  where beats_per_bar <= notes.size <= most_beats and notes.size % beats_per_bar == 0

pub data Note { beat: Int, pitch: Pitch }

// When the claims take a beat to fall. It's stated apart from the code, so that a slip can't change
// both. Swing holds back a bar's second and fourth beats by the tick nearest to a third of a beat.
pub spec fn beat_tick(tune: Tune, beat: Int) -> Int {
  third = tune.pace / 3 + if tune.pace % 3 == 2 { 1 } else { 0 }
  straight_tick(tune.pace, beat) + if tune.is_swung and beat % 4 is 1 | 3 { third } else { 0 }
}

// Without swing, it's after four seconds of six ticks, and a pace for each earlier beat.
spec fn straight_tick(pace: Pace, beat: Int) -> Int { 4 * 6 + beat * pace }

pub fn beats_per_minute(pace: Pace) -> Int {
  // That many beats take a minute, to within half a beat.
  claim -pace <= 2 * (straight_tick(pace, result) - straight_tick(pace, 0) - 60 * 6) <= pace

  (60 * ticks_per_second + pace / 2) / pace
}

pub fn beat_name(beat: Int) -> Text {
  "bar {beat / beats_per_bar + 1}, beat {beat % beats_per_bar + 1}"
}

pub fn Tune.tick_of(self, beat: Int) -> Int {
  claim result == beat_tick(self, beat)

  delay = if @is_swung and beat % 2 == 1 { (@pace + 1) / 3 } else { 0 }
  lead_in + beat * @pace + delay
}

pub proof fn swing_moves_only_the_offbeats(tune: Tune, bar: Size) {
  spec first = 4 * bar
  claim every beat in first..first + 4 {
    late = beat_tick(tune, beat) - straight_tick(tune.pace, beat)
    if tune.is_swung and (beat == first + 1 or beat == first + 3) {
      -1 <= 3 * late - tune.pace <= 1
    } else {
      late == 0
    }
  }

  // Every bar lasts as long as before, and no beat catches up with the next.
  claim beat_tick(tune, first + 4) - beat_tick(tune, first) == 4 * tune.pace
  claim every beat in first..first + 4 { beat_tick(tune, beat) + 2 <= beat_tick(tune, beat + 1) }
}

// The latest beat that has been struck by this tick, which is negative during the lead-in.
pub fn Tune.beat_at(self, tick: Int) -> Int {
  claim beat_tick(self, result) <= tick < beat_tick(self, result + 1)

  beat = (tick - lead_in).floor_div(@pace)
  if tick < @tick_of(beat) { beat - 1 } else { beat }
}

// The tick at which the last beat is over.
pub fn Tune.end(self) -> Int { @tick_of(@notes.size) }

pub fn Tune.note_count(self) -> Int { @notes.sum(chord => chord.pitches.size) }

// Within a beat, they go from high to low.
pub fn Tune.in_order(self) -> List<Note> {
  var notes = List<Note>()
  for beat, chord in @notes {
    for pitch in chord.pitches { notes.push(Note { beat, pitch }) }
  }

  notes
}

// This tune with all its harmony erased.
pub fn Tune.melody(self) -> Tune {
  claim result.pace == @pace and result.is_swung == @is_swung and result.notes.size == @notes.size
  claim every chord in result.notes { chord.pitches.size <= 1 }
  claim if every chord in @notes { chord.pitches.size <= 1 } { result == self }
  claim every beat, chord in @notes {
    every pitch: Pitch {
      result.notes[beat].has(pitch)
        == (chord.has(pitch) and every other in chord.pitches { Int(other) <= Int(pitch) })
    }
  }

  Tune { ..self, notes: @notes.map(chord => Chord(chord.melody())) }
}

pub fn Tune.is_melody(self, note: Note) -> Bool { @notes[note.beat].melody() == note.pitch }

pub fn Tune.bar_count(self) -> Int { @notes.size / beats_per_bar }

pub fn Tune.add_bar(edit self) {
  if @notes.size < most_beats { @notes.grow_by(beats_per_bar, rest) }
}

// This tune with a typed note in place of a whole beat. The beat after the last begins a new bar,
// or gives none if there's no room for one.
pub fn Tune.with_typed(self, beat: Int, pitch: Pitch) -> Tune? {
  require 0 <= beat <= @notes.size
  claim (result is none) == (beat == 64)
  claim if result is some(tune) {
    tune.notes.size == @notes.size + (if beat == @notes.size { 4 } else { 0 })
      and every other: Pitch { tune.notes[beat].has(other) == (other == pitch) }
  }

  // No other note is lost.
  claim if result is some(tune) {
    every other, chord in @notes { other == beat or tune.notes[other] == chord }
  }

  if beat == most_beats { return none }
  var tune = self
  if beat == @notes.size { tune.add_bar() }
  tune.notes[beat] = Chord(pitch)
  tune
}

pub fn Tune.remove_bar(edit self) {
  if @notes.size > beats_per_bar { @notes.truncate(@notes.size - beats_per_bar) }
}

// Reads whole bars such as "EDC. ED(CE).", where a dot is a rest and spaces between beats are
// ignored.
pub fn Tune.parse(text: Str, pace: Pace) -> Tune? {
  var notes = List<Chord>(), unread = text.bytes
  while unread.first() is some(letter) {
    unread = unread[1..]
    match letter {
      ' ' => continue
      '.' => notes.push(rest)
      '(' => {
        (inside, after) = unread.cut(')')
        notes.push(try Chord.parse(inside))
        unread = try after
      }
      else => notes.push(Chord(try Pitch.from_letter(letter)))
    }
  }

  is_whole = beats_per_bar <= notes.size <= most_beats and notes.size % beats_per_bar == 0
  if is_whole { Tune { notes, pace } } else { none }
}

pub fn Tune.letters(self) -> Text { @notes.map(chord => chord.letters()).join("") }
