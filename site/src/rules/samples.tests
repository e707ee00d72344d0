// Floors and tunes that several files' tests use.
import ./floor { Equipment, Floor }
import ./tile { Tile }
import ./tune { Pace, Tune }

pub fn floor_of(text: Str) -> Floor { Floor.parse(text) else panic("not a floor: {text}") }

pub fn tune_of(text: Str, pace: Pace) -> Tune {
  Tune.parse(text, pace) else panic("not a tune: {text}")
}

pub const plain_plan = """
  CDEFGABcde...
  R.R..........
  .H...........
  .............
  .............
  .............
  ............x
  """

pub type Edit = swap(Tile, Tile) | stack(Tile) | clear(Tile) | add(Equipment) | remove(Equipment)

pub fn floor_after(edits: [Edit]) -> Floor {
  var floor = floor_of(plain_plan)
  for step in edits {
    match step {
      :swap(a, b) => floor.swap(a, b)
      :stack(tile) => floor.stack_crate(tile)
      :clear(tile) => floor.clear_crate(tile)
      :add(equipment) => floor.add(equipment)
      :remove(equipment) => floor.remove(equipment)
    }
  }

  floor
}
