// How far apart things are by the aisles, with no other robots about.
import ../rules/floor { Floor }
import ../rules/tile { Tile, all_tiles, neighbors, tile_count }

// This is longer than any show, so a trip that includes it is never in time.
pub const unreachable = 100_000

pub type Distances { steps: List<List<Int>> }

pub fn Distances.new(floor: Floor) -> Distances {
  stands = all_tiles.map(tile => stands_for(floor, tile))
  Distances {
    steps: stands.map(starts => {
      steps = flood(floor, starts)
      stands.map(ends => ends.map(end => steps[end]).min() else unreachable)
    }),
  }
}

// A trip from or to a shelf or a hammer begins or ends on whichever side of it is nearest.
pub fn Distances.between(self, from: Tile, to: Tile) -> Int { @steps[from][to] }

// Whether a robot from this dock could get to every one of the tiles.
pub fn Distances.can_reach(self, dock: Tile, tiles: [Tile]) -> Bool {
  tiles.all(tile => @between(dock, tile) != unreachable)
}

fn stands_for(floor: Floor, tile: Tile) -> List<Tile> {
  if floor.is_drivable(tile) { [tile] } else { neighbors[tile].filter(it => floor.is_drivable(it)) }
}

fn flood(floor: Floor, starts: [Tile]) -> List<Int> {
  var steps = List.filled(tile_count, unreachable), queue = Deque<Tile>()
  for start in starts {
    steps[start] = 0
    queue.push_back(start)
  }

  while queue.pop_front() is some(tile) {
    for next in neighbors[tile] {
      if floor.is_drivable(next) and steps[next] == unreachable {
        steps[next] = steps[tile] + 1
        queue.push_back(next)
      }
    }
  }

  steps
}
