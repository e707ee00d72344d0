import ../rules/pitch { Pitch }
import ../rules/samples { floor_of, random_design }
import ./effort { plenty }

// One narrow aisle, on tiles 13 to 19, with a siding on tile 31 and the hammer on tile 20.
const corridor = """
  CDEFGABcdexxx
  R.....RHxxxxx
  xxxxx.xxxxxxx
  xxxxxxxxxxxxx
  xxxxxxxxxxxxx
  xxxxxxxxxxxxx
  xxxxxxxxxxxxx
  """

fn steer_first(others: [Route], stops: List<Stop>) -> Route? {
  floor = floor_of(corridor)
  var effort = Effort(plenty)
  steer(
    floor,
    Distances(floor),
    [Route(13)] + others,
    Trip { robot: 0, start: 0, stops },
    edit effort,
  )
}

fn driving(tiles: [Tile]) -> Route {
  var route = Route(tiles[0])
  for tile in tiles[1..] { route.push(:drive(tile)) }
  route
}

fn tiles_of(route: Route) -> List<Tile> {
  List.filled_by(route.end() + 1, tick => route.tile_at(tick))
}

test "distances go by the aisles, to the side of a shelf or a hammer" {
  distances = Distances(floor_of(corridor))
  expect distances.between(13, 31) == 6
  expect distances.between(1, 20) == 5
  expect distances.between(13, 9) == unreachable
}

test "a robot makes its stop and goes home" {
  expect steer_first([], [Stop { tile: 1 }])?.orders == [:drive(14), :exchange(1), :drive(13)]
}

test "a robot that's early waits without fidgeting" {
  expect steer_first([], [Stop { tile: 1, opens: 3 }])?.orders
    == [:drive(14), :wait, :wait, :exchange(1), :drive(13)]
}

test "a deadline is kept to the tick" {
  expect steer_first([], [Stop { tile: 20, closes: 7 }]) is not none
  expect steer_first([], [Stop { tile: 20, closes: 6 }]) is none
}

// The fewest ticks in which a robot that's alone could fetch a chime and hang it.
fn quickest(floor: Floor, distances: Distances, dock: Tile, shelf: Tile, hammer: Tile) -> Int {
  neighbors[shelf]
      .filter(side => floor.is_drivable(side))
      .map(side => distances.between(dock, side) + 1 + distances.between(side, hammer) + 1)
      .min()
    else unreachable
}

test "parked robots delay a trip just as much as crates would, to the tick" (seed: u32) {
  set_time_limit(120s)
  floor = random_design(seed).floor
  (docks, hammer) = (floor.tiles_with(:dock), floor.tiles_with(:hammer)[0])
  var letters = floor.letters().into_bytes()
  for dock in docks[1..] { letters[dock] = 'x' }
  crated = floor_of(letters.utf8_lossy())
  (distances, detours, routes) = (Distances(floor), Distances(crated), docks.map(it => Route(it)))
  var effort = Effort(plenty)
  for pitch in Pitch.all {
    shelf = floor.shelf_of(pitch)
    needed = quickest(crated, detours, docks[0], shelf, hammer)
    for closes in if needed < unreachable { [needed - 1, needed] } else { [24, 99] } {
      stops: List<Stop> = [Stop { tile: shelf }, Stop { tile: hammer, closes }]
      route = steer(floor, distances, routes, Trip { robot: 0, start: 0, stops }, edit effort)
      expect (route is not none) == (needed <= closes)
    }
  }
}

test "a robot holds back for one that's coming the other way" {
  oncoming = driving([19, 18, 17, 16, 17, 18, 31])
  route = steer_first([oncoming], [Stop { tile: 20 }]) else panic("there's a way")
  expect tiles_of(route) == [13, 14, 15, 15, 16, 17, 18, 19, 19, 18, 17, 16, 15, 14, 13]
}

test "the search ends when a parked robot blocks the only aisle" {
  expect steer_first([Route(16)], [Stop { tile: 20 }]) is none
}
