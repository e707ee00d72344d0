import ../rules/samples { floor_of }

// One narrow aisle, on tiles 13 to 19, with a siding on tile 31 and the hammer on tile 20.
const corridor = """
  CDEFGABcdexxx
  R.....RHxxxxx
  xxxxx.xxxxxxx
  xxxxxxxxxxxxx
  xxxxxxxxxxxxx
  xxxxxxxxxxxxx
  xxxxxxxxxxxxx
  """

fn steer_first(others: [Route], stops: List<Stop>) -> Route? {
  floor = floor_of(corridor)
  steer(floor, Distances(floor), [Route(13)] + others, Trip { robot: 0, start: 0, stops })
}

fn driving(tiles: [Tile]) -> Route {
  var route = Route(tiles[0])
  for tile in tiles[1..] { route.push(:drive(tile)) }
  route
}

fn tiles_of(route: Route) -> List<Tile> {
  List.filled_by(route.end() + 1, tick => route.tile_at(tick))
}

test "distances go by the aisles, to the side of a shelf or a hammer" {
  distances = Distances(floor_of(corridor))
  expect distances.between(13, 31) == 6
  expect distances.between(1, 20) == 5
  expect distances.between(13, 9) == unreachable
}

test "a robot makes its stop and goes home" {
  expect steer_first([], [Stop { tile: 1 }])?.orders == [:drive(14), :exchange(1), :drive(13)]
}

test "a robot that's early waits without fidgeting" {
  expect steer_first([], [Stop { tile: 1, opens: 3 }])?.orders
    == [:drive(14), :wait, :wait, :exchange(1), :drive(13)]
}

test "a deadline is kept to the tick" {
  expect steer_first([], [Stop { tile: 20, closes: 7 }]) is not none
  expect steer_first([], [Stop { tile: 20, closes: 6 }]) is none
}

test "a robot holds back for one that's coming the other way" {
  oncoming = driving([19, 18, 17, 16, 17, 18, 31])
  route = steer_first([oncoming], [Stop { tile: 20 }]) else panic("there's a way")
  expect tiles_of(route) == [13, 14, 15, 15, 16, 17, 18, 19, 19, 18, 17, 16, 15, 14, 13]
}

test "the search ends when a parked robot blocks the only aisle" {
  expect steer_first([Route(16)], [Stop { tile: 20 }]) is none
}

test "haste may make up for a long drive, but not for a robot that's parked at the hammer" {
  floor = floor_of(corridor)
  trip = Trip {
    robot: 0,
    start: 20,
    stops: [Stop { tile: 0 }, Stop { tile: 20, opens: 22, closes: 23 }],
  }

  expect steer(floor, Distances(floor), [Route(13), Route(31)], trip) is none
  expect may_gain_by_haste(floor, Distances(floor), [Route(13), Route(31)], trip)
  expect not may_gain_by_haste(floor, Distances(floor), [Route(13), Route(19)], trip)
}
