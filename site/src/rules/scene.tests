import ./samples { floor_of, plain_plan }

// The plain floor has the shelves for C and D on tiles 0 and 1, and its hammer on 27.
fn step(robots: List<Tile>, orders: [Order]) -> Scene? {
  floor = floor_of(plain_plan)
  Scene { ..Scene.opening(floor), robots }.after(floor, orders)
}

test "two robots can't drive onto one tile, or into one that waits" {
  expect step([13, 15], [:drive(14), :drive(14)]) is none
  expect step([13, 14], [:drive(14), :wait]) is none
}

test "two robots can't pass through each other, but one can follow another" {
  expect step([13, 14], [:drive(14), :drive(13)]) is none
  expect step([13, 14], [:drive(14), :drive(15)])?.robots == [14, 15]
}

test "a robot can't jump, cut a corner, wrap round the edge or drive into things" {
  (from, to) = each((13, 15), (14, 26), (25, 26), (13, 0), (14, 27), (89, 90))
  expect step([from], [:drive(to)]) is none
}

test "a robot takes a chime only from the next tile" {
  expect step([13], [:exchange(0)])?.place_of(:c) == :carried(0)
  expect step([13], [:exchange(1)]) is none
}

test "a chime can't be left in an aisle or on another's shelf" {
  floor = floor_of(plain_plan)
  var scene = step([13], [:exchange(0)]) else panic("a fair step")
  scene.robots = [14]
  expect scene.after(floor, [:exchange(15)]) is none
  expect scene.after(floor, [:exchange(1)]) is none
  expect scene.after(floor, [:exchange(27)])?.place_of(:c) == :hung(27)
}
