// The warehouse at one tick, and what may happen between one tick and the next.
import ./floor { Floor }
import ./laws {
  has_no_stray_chime, is_fair_step, is_lawful, place_after, shares_no_place, shares_no_tile,
}
import ./pitch { Pitch, pitch_count }
import ./tile { Tile, are_adjacent }

// A chime hangs at a shelf or a hammer, or is carried by the robot with that number.
pub type Place = hung(Tile) | carried(robot: Int)

// `chimes` has one place for each pitch, so a chime can't be lost or doubled.
pub data Scene { robots: List<Tile>, chimes: List<Place> } where chimes.size == pitch_count

// What a robot does in one tick. To `exchange` is to trade whatever it carries for whatever hangs
// at a shelf or a hammer beside it, and either may be nothing.
pub type Order = wait | drive(Tile) | exchange(Tile)

pub fn Scene.opening(floor: Floor) -> Scene {
  claim shares_no_tile(result) and shares_no_place(result)

  Scene {
    robots: floor.tiles_with(:dock),
    chimes: Pitch.all.map(pitch => Place.hung(floor.shelf_of(pitch))),
  }
}

pub fn Scene.place_of(self, pitch: Pitch) -> Place { @chimes[Int(pitch)] }

pub fn Scene.chime_at(self, place: Place) -> Pitch? {
  Pitch.all.first_where(pitch => @place_of(pitch) == place)
}

// Carries out an order for each robot, or returns none if that would break a rule.
pub fn Scene.after(self, floor: Floor, orders: [Order]) -> Scene? {
  claim if result is some(next) { shares_no_tile(next) and is_fair_step(floor, self, next) }
  claim if result is some(next) and shares_no_place(self) { shares_no_place(next) }
  claim if result is some(next) and has_no_stray_chime(floor, self) {
    has_no_stray_chime(floor, next)
  }

  // Orders are refused only if they'd break a law, and are otherwise carried out to the letter.
  claim if orders.size == @robots.size and has_no_stray_chime(floor, self) {
    next = @obeying(orders)
    if is_lawful(floor, self, next) { result == next } else { result is none }
  }

  if orders.size != @robots.size { return none }
  next = @obeying(orders)
  if next.has_robots_apart() and can_follow(floor, self, next) { next } else { none }
}

fn Scene.obeying(self, orders: [Order]) -> Scene {
  require orders.size == @robots.size
  claim result.robots.size == @robots.size
  claim every robot, order in orders {
    result.robots[robot] == if order is :drive(tile) { tile } else { @robots[robot] }
  }

  claim every chime, place in @chimes {
    result.chimes[chime] == place_after(place, orders, orders.size)
  }

  claim if shares_no_place(self) { shares_no_place(result) }

  var next = self
  for robot, order in orders {
    match order {
      :wait => {}
      :drive(tile) => next.robots[robot] = tile
      :exchange(tile) => next.trade(:carried(robot), :hung(tile))
    }
  }

  next
}

fn Scene.trade(edit self, a: Place, b: Place) {
  claim if shares_no_place(old self) { shares_no_place(self) }

  @chimes = @chimes.map(place => if place == a { b } else if place == b { a } else { place })
}

pub fn Scene.has_robots_apart(self) -> Bool {
  claim result == every a in 0..@robots.size {
    every b in 0..a { @robots[a] != @robots[b] }
  }

  for a, tile in @robots {
    if @robots[..a].has(tile) { return false }
  }

  true
}

pub fn can_follow(floor: Floor, before: Scene, after: Scene) -> Bool {
  before.robots.size == after.robots.size
    and robots_keep_to_aisles(floor, before.robots, after.robots)
    and not robots_trade_tiles(before.robots, after.robots)
    and Pitch.all.all(pitch => is_moved_by_hand(floor, before, after, pitch))
}

fn robots_keep_to_aisles(floor: Floor, before: [Tile], after: [Tile]) -> Bool {
  require before.size == after.size
  claim result == every i, from in before {
    from == after[i] or (are_adjacent(from, after[i]) and floor.is_drivable(after[i]))
  }

  for i, from in before {
    to = after[i]
    if from != to and not (are_adjacent(from, to) and floor.is_drivable(to)) { return false }
  }

  true
}

fn robots_trade_tiles(before: [Tile], after: [Tile]) -> Bool {
  require before.size == after.size
  claim result == any a in 0..before.size {
    any b in 0..a { after[a] == before[b] and after[b] == before[a] }
  }

  for a in 0..before.size {
    for b in 0..a {
      if after[a] == before[b] and after[b] == before[a] { return true }
    }
  }

  false
}

// A chime stays put, or passes between a robot and a hammer or its own shelf, while that robot
// stands still on the next tile.
fn is_moved_by_hand(floor: Floor, before: Scene, after: Scene, pitch: Pitch) -> Bool {
  match (before.place_of(pitch), after.place_of(pitch)) {
    (:hung(tile), :carried(robot)) | (:carried(robot), :hung(tile)) => {
      stand = before.robots.get(robot) else return false
      can_hang = floor.fixtures[tile] == :hammer or floor.fixtures[tile] == :shelf(pitch)
      can_hang and after.robots.get(robot) == stand and are_adjacent(stand, tile)
    }
    (from, to) => from == to
  }
}
