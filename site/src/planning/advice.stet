// Ways to get rid of clunks. Each is planned in full before it's offered, so its promise is exact.
import random
import ../rules/design { Design }
import ../rules/floor { Equipment }
import ../rules/pitch { Pitch }
import ../rules/tile { Tile }
import ../rules/tune { Pace, slowest_pace }
import ./planner { plan }

// This keeps the search for a hint to a few seconds on most floors.
const most_moves = 300

pub type Remedy = slow_down(Pace) | add(Equipment) | move(from: Tile, to: Tile)

pub data Advice { remedy: Remedy, clunks_left: Int, melody_clunks_left: Int }

pub fn Remedy.apply(self, edit design: Design) {
  match self {
    :slow_down(pace) => design.tune.pace = pace
    :add(equipment) => design.floor.add(equipment)
    :move(from, to) => design.floor.swap(from, to)
  }
}

// The remedies to try, in groups from each of which one is offered. The mildest come first.
pub fn remedy_groups(design: Design) -> List<List<Remedy>> {
  var tempos = List<Remedy>()
  for pace in design.tune.pace + 1..=slowest_pace { tempos.push(:slow_down(pace)) }
  [[:add(:robot)], [:add(:hammer)], tempos]
}

// A sample of the ways to move one thing that the tune uses to an empty tile.
pub fn moves_to_try(design: Design) -> List<Remedy> {
  floor = design.floor
  used = Pitch.all.filter(pitch => design.tune.notes.any(chord => chord.has(pitch)))
  things =
    used.map(pitch => floor.shelf_of(pitch)) + floor.tiles_with(:hammer) + floor.tiles_with(:dock)
  var moves = things.flat_map(from => floor.tiles_with(:aisle).map(to => Remedy.move(from, to)))
  var shuffler = random.new(1)
  shuffler.shuffle(edit moves)
  moves[..min(most_moves, moves.size)]
}

pub fn try_out(take design: Design, remedy: Remedy) -> Advice {
  remedy.apply(edit design)
  show = plan(design.floor, design.tune).show
  Advice { remedy, clunks_left: show.clunk_count(), melody_clunks_left: show.melody_clunk_count() }
}
