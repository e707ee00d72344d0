// What the claims mean by a lawful scene and a fair step. None of this runs. It's kept apart from
// the checks in scene.stet, so that a slip can't change both.
import ./floor { Floor }
import ./pitch { Pitch }
import ./scene { Order, Place, Scene }
import ./tile { share_an_edge }

pub spec fn shares_no_tile(scene: Scene) -> Bool {
  every a, here in scene.robots {
    every b, there in scene.robots { a == b or here != there }
  }
}

pub spec fn shares_no_place(scene: Scene) -> Bool {
  every a, here in scene.chimes {
    every b, there in scene.chimes { a == b or here != there }
  }
}

pub spec fn has_no_stray_chime(floor: Floor, scene: Scene) -> Bool {
  every pitch: Pitch {
    match scene.place_of(pitch) {
      :hung(tile) => floor.fixtures[tile] == :hammer or floor.fixtures[tile] == :shelf(pitch)
      :carried(robot) => 0 <= robot < scene.robots.size
    }
  }
}

// A robot could only get through another by jumping over it or by trading tiles with it.
pub spec fn is_fair_step(floor: Floor, before: Scene, after: Scene) -> Bool {
  before.robots.size == after.robots.size
    and every a, from in before.robots {
      to = after.robots[a]
      (to == from or (share_an_edge(from, to) and floor.fixtures[to] is :aisle | :dock))
        and every b, other in before.robots { a == b or other != to or after.robots[b] != from }
    }
    and every pitch: Pitch { stays_or_is_handed(before, after, pitch) }
}

spec fn stays_or_is_handed(before: Scene, after: Scene, pitch: Pitch) -> Bool {
  (from, to) = (before.place_of(pitch), after.place_of(pitch))
  from == to or is_handover(before, after, from, to) or is_handover(before, after, to, from)
}

// The robot stands still, beside the shelf or the hammer.
spec fn is_handover(before: Scene, after: Scene, hand: Place, hook: Place) -> Bool {
  hand is :carried(robot)
    and hook is :hung(tile)
    and before.robots.get(robot) is some(stand)
    and after.robots.get(robot) == stand
    and share_an_edge(stand, tile)
}

pub spec fn is_lawful(floor: Floor, before: Scene, after: Scene) -> Bool {
  shares_no_tile(after) and has_no_stray_chime(floor, after) and is_fair_step(floor, before, after)
}

// Where a chime ends up, once the first `count` robots have each carried out their order in turn.
pub spec fn place_after(place: Place, orders: [Order], count: Size) -> Place {
  require count <= orders.size

  if count == 0 { return place }
  robot = count - 1
  so_far = place_after(place, orders, robot)
  match orders[robot] {
    :exchange(tile) if so_far == :hung(tile) => :carried(robot)
    :exchange(tile) if so_far == :carried(robot) => :hung(tile)
    else => so_far
  }
}
