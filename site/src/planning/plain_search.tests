// A slow, plain answer to whether a note could be delivered, and if not, why not. It tries every
// move on every tick, and uses none of the planner's code.
import ../rules/floor { Floor }
import ../rules/pitch { Pitch }
import ../rules/scene { Scene }
import ../rules/show { Show }
import ../rules/stays { stays_in }
import ../rules/tile { Tile, neighbors }
import ../rules/tune { Note }
import ./reasons { Reason }

// How far a robot has got with a delivery. It has to shelve any chime that it takes off the hammer.
type Leg = fetching | bringing | shelving(Pitch) | done

type Spot { tile: Tile, leg: Leg }

// A hammer may be reloaded from the tick `opens`, which puts the robot on the leg `next`.
type Hook { tile: Tile, opens: Int, next: Leg }

type Errand {
  robot: Int,
  start: Int,
  first_leg: Leg,
  shelf: Tile,
  shelved_at: Int,
  hooks: List<Hook>,
  due: Int,
}

// `booked` is a rehearsal of the orders for the earlier notes, whose deliveries have to stand. This
// doesn't tell a note whose hammers are all taken from one that gave way.
pub fn true_reason(booked: Show, note: Note) -> Reason? {
  Note { beat, pitch } = note
  if booked.rings(beat, pitch) { return none }
  floor = booked.floor
  if is_walled_off(floor, pitch) { return :walled_off }

  rooms = rooms_with(floor, pitch)
  hooks = floor.tiles_with(:hammer)
    .map(tile => hook_at(booked, note, tile))
    .filter(hook => hook.opens <= booked.tune.tick_of(beat))
  if not rooms.any(room => hooks.any(hook => can_reload(floor, room, hook))) {
    is_outranked = booked.cues[beat][0] is :ring(_, tile) and rooms.any(room => room.has(tile))
    return if is_outranked { :gave_way } else { :occupied }
  }

  errands = errands_for(booked, beat, pitch, hooks)
  timely = errands.filter(errand => can_run(booked, errand, has_traffic: false))
  if timely.is_empty() { return :too_late }
  if timely.any(errand => can_run(booked, errand, has_traffic: true)) { none } else { :jammed }
}

pub fn is_walled_off(floor: Floor, pitch: Pitch) -> Bool {
  not rooms_with(floor, pitch).any(room => floor.tiles_with(:hammer).any(tile => room.has(tile)))
}

fn rooms_with(floor: Floor, pitch: Pitch) -> List<Set<Tile>> {
  floor.tiles_with(:dock)
    .map(dock => within_reach(floor, dock))
    .filter(room => room.has(floor.shelf_of(pitch)))
}

// The tiles that a robot could drive on or reach over to.
fn within_reach(floor: Floor, dock: Tile) -> Set<Tile> {
  var found = Set.of([dock]), unexplored: List<Tile> = [dock]
  while unexplored.pop() is some(tile) {
    for next in neighbors[tile] {
      if not found.has(next) and floor.is_drivable(next) { unexplored.push(next) }
      found.add(next)
    }
  }

  found
}

fn can_reload(floor: Floor, room: Set<Tile>, hook: Hook) -> Bool {
  if hook.next is :shelving(pitch) and not room.has(floor.shelf_of(pitch)) { return false }
  room.has(hook.tile)
}

fn scene_at(show: Show, tick: Int) -> read Scene { show.scenes[min(tick, show.last_tick())] }

// An errand for each robot, which begins when its hands are last emptied. If this is the very chime
// that it was putting away, it may keep hold of it instead.
fn errands_for(booked: Show, beat: Int, pitch: Pitch, hooks: [Hook]) -> List<Errand> {
  carries = stays_in(booked).filter(stay => stay.place is :carried(_))
  latest = carries.last_where(stay => stay.pitch == pitch)
  List.filled_by(booked.floor.count(:dock), robot => {
    (start, first_leg) = match carries.last_where(stay => stay.place == :carried(robot)) {
      some(stay) if stay == latest => (stay.first, Leg.bringing)
      some(stay) => (stay.last + 1, Leg.fetching)
      none => (0, Leg.fetching)
    }

    Errand {
      robot,
      start,
      first_leg,
      shelf: booked.floor.shelf_of(pitch),
      shelved_at: latest.map(stay => stay.last + 1) else 0,
      hooks,
      due: booked.tune.tick_of(beat),
    }
  })
}

fn hook_at(booked: Show, note: Note, tile: Tile) -> Hook {
  earlier = booked.cues[..note.beat]
    + [booked.cues[note.beat].filter(cue => Int(cue.pitch()) > Int(note.pitch))]
  struck =
    earlier.find_last_where(cues => cues.any(cue => cue is :ring(_, hammer) and hammer == tile))
  held = scene_at(booked, booked.last_tick()).chime_at(:hung(tile))
  Hook {
    tile,
    opens: struck.map(it => booked.tune.tick_of(it) + 1) else 0,
    next: held.map(it => Leg.shelving(it)) else :done,
  }
}

// Follows everywhere that the robot could be, a tick at a time, until nothing more can change.
fn can_run(booked: Show, errand: Errand, has_traffic: Bool = true) -> Bool {
  home = Spot { tile: booked.scenes[0].robots[errand.robot], leg: :done }
  first = Spot { tile: scene_at(booked, errand.start).robots[errand.robot], leg: errand.first_leg }
  last_move = booked.scenes.find_last_where(scene => scene.robots != booked.scenes[0].robots) else 0
  var spots = Set.of([first]), tick = errand.start
  while not spots.is_empty() {
    if spots.has(home) and (tick > last_move or not has_traffic) { return true }
    var next = Set<Spot>()
    for spot in spots {
      for move in moves_from(booked.floor, errand, spot, tick) {
        if has_traffic and collides(booked, errand.robot, spot.tile, move.tile, tick) { continue }
        next.add(move)
      }
    }

    if tick > max(errand.due, last_move) and next == spots { break }
    spots = next
    tick += 1
  }

  false
}

fn moves_from(floor: Floor, errand: Errand, spot: Spot, tick: Int) -> List<Spot> {
  if tick >= errand.due and spot.leg is :fetching | :bringing { return [] }
  var moves: List<Spot> = [spot]
  for beside in neighbors[spot.tile] {
    if floor.is_drivable(beside) {
      moves.push(Spot { ..spot, tile: beside })
    } else if leg_after_handover(floor, errand, spot.leg, beside, tick) is some(leg) {
      moves.push(Spot { ..spot, leg })
    }
  }

  moves
}

fn leg_after_handover(floor: Floor, errand: Errand, leg: Leg, tile: Tile, tick: Int) -> Leg? {
  match leg {
    :fetching if tile == errand.shelf and tick >= errand.shelved_at => :bringing
    :bringing => errand.hooks.first_where(hook => hook.tile == tile and tick >= hook.opens)?.next
    :shelving(pitch) if floor.fixtures[tile] == :shelf(pitch) => :done
    else => none
  }
}

fn collides(booked: Show, robot: Int, from: Tile, to: Tile, tick: Int) -> Bool {
  for other, was in scene_at(booked, tick).robots {
    will_be = scene_at(booked, tick + 1).robots[other]
    if other != robot and (will_be == to or (was == to and will_be == from)) { return true }
  }

  false
}
