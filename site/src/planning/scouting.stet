// Finds out whether a trip can be made at all. Steering learns that one can't only by visiting each
// tile at each tick. This moves to all the tiles at once, and skips the ticks when nothing changes.
import ../rules/floor { Floor }
import ../rules/tile { Tile, neighbors }
import ./effort { Effort }
import ./route { Route }
import ./steering { Trip }
import ./tile_set { TileSet }

pub fn can_make(floor: Floor, routes: [Route], trip: Trip, edit effort: Effort) -> Bool {
  route = routes[trip.robot]
  aisles = TileSet(floor.tiles_with(:aisle) + floor.tiles_with(:dock))
  dock_clear_at = trip.dock_clear_at(routes)

  // Everywhere that the robot could be at the tick, for each number of stops that it has made.
  var spots = List.filled(trip.stops.size + 1, TileSet([])), next = copy spots, tick = trip.start
  spots[0].add(route.tile_at(tick))
  while not spots.all(tiles => tiles.is_empty()) {
    if tick >= dock_clear_at and spots[trip.stops.size].has(route.dock()) { return true }
    effort.take_step()
    for made, edit tiles in next {
      tiles.spread(spots[made], aisles)
      keep_to_stops(edit tiles, spots, made, trip, tick)
    }

    for other, theirs in routes {
      if other != trip.robot {
        give_way(edit next, spots, theirs.tile_at(tick), theirs.tile_at(tick + 1))
      }
    }

    tick = if next == spots { next_change(routes, trip, tick) else return false } else { tick + 1 }
    next = replace(edit spots, next)
  }

  false
}

// The robot may follow another onto the tile that it's leaving, but not by trading tiles with it.
fn give_way(edit next: List<TileSet>, spots: [TileSet], from: Tile, to: Tile) {
  for made, edit tiles in next {
    tiles.remove(to)
    if tiles.has(from) and not neighbors[from].any(side => side != to and spots[made].has(side)) {
      tiles.remove(from)
    }
  }
}

// Adds the tiles from which the latest stop could be made, unless the next one is about to close.
fn keep_to_stops(edit next: TileSet, spots: [TileSet], made: Int, trip: Trip, tick: Int) {
  if trip.stops.get(made - 1) is some(stop) and stop.opens <= tick < stop.closes {
    for side in neighbors[stop.tile] {
      if spots[made - 1].has(side) { next.add(side) }
    }
  }

  if trip.stops[made..].any(stop => stop.closes <= tick + 1) { next.clear() }
}

// The next tick that may go differently from this one, since another robot moves or a stop opens.
fn next_change(routes: [Route], trip: Trip, tick: Int) -> Int? {
  var changes = trip.stops.map(stop => stop.opens).filter(opens => opens > tick)
  for other, route in routes {
    if other != trip.robot and route.next_drive(tick) is some(drive) {
      changes.push(max(drive, tick + 1))
    }
  }

  changes.min()
}
