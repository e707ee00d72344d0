// Floors and tunes that several files' tests use.
import random
import ./chord { Chord }
import ./design { Design }
import ./floor { Equipment, Floor }
import ./pitch { Pitch }
import ./tile { Tile }
import ./tune { Pace, Tune }

pub fn floor_of(text: Str) -> Floor { Floor.parse(text) else panic("not a floor: {text}") }

pub fn tune_of(text: Str, pace: Pace) -> Tune {
  Tune.parse(text, pace) else panic("not a tune: {text}")
}

pub fn design_of(code: Str) -> Design { Design.from_code(code) else panic("not a design: {code}") }

// Things are strewn over the floor, among anything from no crates to so many that it falls apart
// into rooms. The tune has any length and tempo.
pub fn random_design(seed: u32) -> Design {
  var rng = random.new(seed)
  things = "CDEFGABcde"
    + "H".repeat(1 + rng.below(4))
    + "R".repeat(1 + rng.below(6))
    + "x".repeat(rng.below(30))
  var letters = things.pad_start(91, fill: '.').into_bytes()
  rng.shuffle(edit letters)
  beats = 4 * (1 + rng.below(16))
  notes = List.filled_by(beats, _ => Chord(Pitch.all.get(rng.below(12))))
  Design { floor: floor_of(letters.utf8_lossy()), tune: Tune { notes, pace: 3 + rng.below(10) } }
}

// The same design with harmony under anything from a few of its notes to nearly all.
pub fn random_chords(seed: u32) -> Design {
  var design = random_design(seed), rng = random.new(~seed)
  tenths = 1 + rng.below(10)
  for edit chord in design.tune.notes {
    top = Int(chord.melody() else continue)
    for _ in 0..3 {
      if top > 0 and rng.below(10) < tenths {
        chord = chord.toggled(Pitch.all[rng.below(top)]) else continue
      }
    }
  }

  design
}

pub fn with_swing(design: Design, is_swung: Bool) -> Design {
  Design { ..design, tune: Tune { ..design.tune, is_swung } }
}

pub const plain_plan = """
  CDEFGABcde...
  R.R..........
  .H...........
  .............
  .............
  .............
  ............x
  """

// C's shelf is beside the robot and close to the hammer, but the aisle between them is 24 tiles.
pub const long_way_round =
  ".........RC.H .xxxxxxxxxx.x ............x DEFGABcdexxxx" + "x".repeat(39)

// The floor of a blank Your tune, and the same with C's or G's shelf walled in.
pub const studio =
  "xx.........xxx...D.E.F...xR..C.....G..R.....H.H.....R..A.....e..Rx...B.c.d...xxx.........xx"

pub const walled_c =
  "xxCx.......xxx.x.D.E.F...xR........G..R.....H.H.....R..A.....e..Rx...B.c.d...xxx.........xx"

pub const walled_g =
  "xxGx.......xxx.x.D.E.F...xR..C........R.....H.H.....R..A.....e..Rx...B.c.d...xxx.........xx"

pub type Edit = swap(Tile, Tile) | stack(Tile) | clear(Tile) | add(Equipment) | remove(Equipment)

pub fn floor_after(edits: [Edit]) -> Floor {
  var floor = floor_of(plain_plan)
  for step in edits {
    match step {
      :swap(a, b) => floor.swap(a, b)
      :stack(tile) => floor.stack_crate(tile)
      :clear(tile) => floor.clear_crate(tile)
      :add(equipment) => floor.add(equipment)
      :remove(equipment) => floor.remove(equipment)
    }
  }

  floor
}

// What these clicks would leave on one beat.
pub fn chord_after(clicks: [Pitch]) -> Chord {
  var chord = Chord(none)
  for pitch in clicks { chord = chord.toggled(pitch) else continue }
  chord
}
