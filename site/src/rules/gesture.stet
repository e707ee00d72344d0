// A rearrangement that's under way. It leaves the floor alone until it ends, so it can be
// abandoned.
import ./floor { Floor }
import ./tile { Tile, distance, neighbors }

pub type Gesture = move(from: Tile, to: Tile) | stack(List<Tile>) | clear(List<Tile>)

// What a gesture does depends on what's on its first tile.
pub fn Gesture.begin(floor: Floor, tile: Tile) -> Gesture {
  match floor.fixtures[tile] {
    :aisle => :stack([tile])
    :crate => :clear([tile])
    :shelf(_) | :hammer | :dock => :move(tile, tile)
  }
}

pub fn Gesture.reach(edit self, tile: Tile) {
  match edit self {
    :move(_, to) => to = tile
    :stack(trail) => extend_trail(edit trail, tile)
    :clear(trail) => extend_trail(edit trail, tile)
  }
}

// A quick pointer skips tiles, so this fills in those between.
fn extend_trail(edit trail: List<Tile>, goal: Tile) {
  while trail.last() is some(last) and last != goal {
    trail.push(neighbors[last].min_by(next => distance(next, goal)) else goal)
  }
}

pub fn Gesture.apply(self, edit floor: Floor) {
  match self {
    :move(from, to) => floor.swap(from, to)
    :stack(trail) => for tile in trail { floor.stack_crate(tile) }
    :clear(trail) => for tile in trail { floor.clear_crate(tile) }
  }
}
