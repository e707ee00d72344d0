import ./samples { Edit, floor_after, floor_of, plain_plan }

test "a plan is read in reading order" {
  floor = floor_of(plain_plan)
  expect floor.shelf_of(:c) == 0 and floor.shelf_of(:high_e) == 9
  expect floor.tiles_with(:dock) == [13, 15]
  expect floor.tiles_with(:hammer) == [27]
  expect floor.tiles_with(:crate) == [90]
}

test "a plan with something missing or doubled is refused" {
  (from, to) = each(
    ("C", "."),
    ("x", "C"),
    ("H", "."),
    ("R", "."),
    ("x", ""),
    ("x", "?"),
    (".", "H"),
    (".", "R"),
  )
  expect Floor.parse(plain_plan.replace(from, to)) is none
}

test "a floor reads back from its letters" (edits: [Edit]) {
  floor = floor_after(edits)
  expect Floor.parse(floor.letters()) == floor
}

test "crates replace only aisles, and aisles only crates" {
  tile = Tile(each(0, 13, 27))
  expect floor_after([:stack(tile)]) == floor_of(plain_plan)
  expect floor_after([:clear(tile)]) == floor_of(plain_plan)
  expect floor_after([:stack(14), :clear(90)]).tiles_with(:crate) == [14]
}

test "equipment stays within its limits" {
  (equipment, most) = each((Equipment.robot, 6), (Equipment.hammer, 4))
  var floor = floor_of(plain_plan)
  for _ in 0..9 { floor.add(equipment) }
  expect floor.count(equipment.fixture) == most
  for _ in 0..9 { floor.remove(equipment) }
  expect floor.count(equipment.fixture) == 1
}

test "removing what was just added leaves the floor as it was" (equipment: Equipment) {
  expect floor_after([:add(equipment), :remove(equipment)]) == floor_of(plain_plan)
}

test "nothing can be added to a floor that's full of crates" (equipment: Equipment) {
  expect not floor_of(plain_plan.replace(".", "x")).can_add(equipment)
}
