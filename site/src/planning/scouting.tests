import random
import ../rules/samples { floor_of, random_design }
import ../rules/tile { all_tiles }
import ./dispatch { propose }
import ./distances { Distances }
import ./effort { plenty }
import ./policy { Policy }
import ./steering { Stop, steer }

test "a move off one side of the floor doesn't come in at the other" {
  from = each(all_tiles)
  var reached = TileSet([])
  reached.spread(TileSet([from]), TileSet(all_tiles))
  expect reached == TileSet(neighbors[from] + [from])
}

test "haste may make up for a long drive, but not for a robot that's parked at the hammer" {
  floor = floor_of("CDEFGABcdexxx R.....RHxxxxx xxxxx.xxxxxxx" + "x".repeat(52))
  stops: List<Stop> = [Stop { tile: 0 }, Stop { tile: 20, opens: 22, closes: 23 }]
  var effort = Effort(plenty)
  expect not can_make(
    floor,
    [Route(13), Route(31)],
    Trip { robot: 0, start: 20, stops },
    edit effort,
  )
  expect can_make(floor, [Route(13), Route(31)], Trip { robot: 0, start: 0, stops }, edit effort)
  expect not can_make(
    floor,
    [Route(13), Route(19)],
    Trip { robot: 0, start: 0, stops },
    edit effort,
  )
}

// The traffic of the design's first four bars.
fn routes_of(seed: u32) -> List<Route> {
  var design = random_design(seed)
  design.tune.notes.truncate(16)
  orders = propose(design.floor, Distances(design.floor), design.tune, Policy.keep_soonest).orders
  var routes = design.floor.tiles_with(:dock).map(dock => Route(dock))
  for robot, list in orders {
    for order in list { routes[robot].push(order) }
  }

  routes
}

test "in any traffic, scouting finds a way just when steering does" (seed: u32) {
  set_time_limit(120s)
  (floor, routes) = (random_design(seed).floor, routes_of(seed))
  distances = Distances(floor)
  fixed = all_tiles.filter(tile => not floor.is_drivable(tile))
  var rng = random.new(seed), effort = Effort(plenty)
  for _ in 0..6 {
    var stops = List.filled_by(1 + rng.below(3), _ => Stop { tile: fixed[rng.below(fixed.size)] })
    start = rng.below(80)
    stops[0].opens = start + rng.below(20)
    timed = rng.below(stops.size)
    stops[timed].opens = start + rng.below(30)
    stops[timed].closes = stops[timed].opens + 1 + rng.below(20)
    trip = Trip { robot: rng.below(routes.size), start, stops }
    route = steer(floor, distances, routes, trip, edit effort)
    expect can_make(floor, routes, trip, edit effort) == (route is not none)
  }
}
