// A whole performance, worked out before any of it is played. The page draws, marks and sounds only
// what a Show says, so the rules that are claimed here hold whatever the planner proposes.
import ./chord { Chord }
import ./floor { Floor }
import ./laws { has_no_stray_chime, is_fair_step, shares_no_place, shares_no_tile }
import ./pitch { Pitch }
import ./scene { Order, Scene }
import ./tile { Tile }
import ./tune { Note, Tune, beat_tick }

// What becomes of a note.
pub type Cue = ring(pitch: Pitch, hammer: Tile) | clunk(Pitch)

pub fn Cue.pitch(self) -> Pitch {
  match self {
    :ring(pitch, _) | :clunk(pitch) => pitch
  }
}

// There's a scene for each tick. Each beat has a cue for each of its notes, from high to low.
pub type Show {
  pub readonly floor: Floor,
  pub readonly tune: Tune,
  pub readonly scenes: List<Scene>,
  pub readonly cues: List<List<Cue>>,
}
  claim @scenes.size > beat_tick(@tune, @tune.notes.size) and @cues.size == @tune.notes.size
  // Two robots never share a tile.
  claim every scene in @scenes { shares_no_tile(scene) }
  // They never pass through each other, and chimes move only by being handed over.
  claim every tick in 1..@scenes.size { is_fair_step(@floor, @scenes[tick - 1], @scenes[tick]) }
  // A robot carries at most one chime, and a hammer or a shelf holds at most one.
  claim every scene in @scenes { shares_no_place(scene) }
  // A chime that isn't on a robot hangs at a hammer or on its own shelf.
  claim every scene in @scenes { has_no_stray_chime(@floor, scene) }
  // A robot starts on each dock, and no chime has a head start.
  claim every tile: Tile {
    @scenes[0].robots.has(tile) == (@floor.fixtures[tile] == :dock)
  }
  claim every pitch: Pitch {
    @scenes[0].place_of(pitch) is :hung(tile) and @floor.fixtures[tile] == :shelf(pitch)
  }
  // A note rings just when its own chime is at a hammer on that beat, and otherwise it's a clunk.
  claim every beat, cues in @cues {
    are_true_cues(@floor, @scenes[beat_tick(@tune, beat)], @tune.notes[beat], cues)
  }

spec fn are_true_cues(floor: Floor, scene: Scene, chord: Chord, cues: [Cue]) -> Bool {
  cues.size == chord.pitches.size
    and every i, cue in cues { is_true_cue(floor, scene, chord.pitches[i], cue) }
}

spec fn is_true_cue(floor: Floor, scene: Scene, note: Pitch, cue: Cue) -> Bool {
  match cue {
    :ring(pitch, hammer) =>
      note == pitch and scene.place_of(pitch) == :hung(hammer) and floor.fixtures[hammer] == :hammer
    :clunk(pitch) => note == pitch
      and not (scene.place_of(pitch) is :hung(tile) and floor.fixtures[tile] == :hammer)
  }
}

// Each tick's orders are carried out, unless they or an earlier tick's were refused.
spec fn follows_orders(floor: Floor, scenes: [Scene], orders: [List<Order>]) -> Bool {
  every tick in 0..scenes.size - 1 {
    if any earlier in 0..=tick { outcome(floor, scenes[earlier], orders, earlier) is none } {
      scenes[tick + 1] == scenes[tick]
    } else {
      outcome(floor, scenes[tick], orders, tick) == scenes[tick + 1]
    }
  }
}

spec fn outcome(floor: Floor, scene: Scene, orders: [List<Order>], tick: Size) -> Scene? {
  scene.after(floor, orders.map(list => list.get(tick) else Order.wait))
}

// Rehearses a list of orders for each robot. A robot whose orders have run out waits.
pub fn Show.new(floor: Floor, tune: Tune, orders: [List<Order>]) -> Show {
  claim result.floor == floor and result.tune == tune
  claim every list in orders { list.size < result.scenes.size }
  claim follows_orders(floor, result.scenes, orders)

  last_tick = max(tune.end(), orders.map(list => list.size).max() else 0)
  scenes = rehearse(floor, orders, last_tick)
  Show { floor, tune, cues: cues_for(floor, tune, scenes), scenes }
}

// The same moves, to another tune of the same length, tempo and swing.
pub fn Show.with_tune(self, tune: Tune) -> Show {
  require tune.pace == @tune.pace and tune.is_swung == @tune.is_swung
  require tune.notes.size == @tune.notes.size
  claim result.floor == @floor and result.tune == tune
  spec keeps_every_note = every beat, chord in @tune.notes {
    every pitch: Pitch { not chord.has(pitch) or tune.notes[beat].has(pitch) }
  }

  claim if keeps_every_note { result.rings_all_of(self) }

  Show { floor: @floor, tune, scenes: @scenes, cues: cues_for(@floor, tune, @scenes) }
}

// At the first order that would break a rule, all the robots halt for good.
fn rehearse(floor: Floor, orders: [List<Order>], last_tick: Int) -> List<Scene> {
  claim result.size > last_tick and result.first() == Scene.opening(floor)
  claim every scene in result { shares_no_tile(scene) }
  claim every scene in result { shares_no_place(scene) }
  claim every scene in result { has_no_stray_chime(floor, scene) }
  claim every tick in 1..result.size { is_fair_step(floor, result[tick - 1], result[tick]) }
  claim follows_orders(floor, result, orders)

  var scenes: List<Scene> = [Scene.opening(floor)]
  var is_halted = false
  for tick in 0..last_tick {
    invariant scenes.size == tick + 1 and follows_orders(floor, scenes, orders)
    invariant is_halted
      == any earlier in 0..tick { outcome(floor, scenes[earlier], orders, earlier) is none }

    due = orders.map(list => list.get(tick) else Order.wait)
    next = if is_halted { none } else { scenes[tick].after(floor, due) }
    is_halted = next is none
    scenes.push(next else scenes[tick])
  }

  scenes
}

fn cues_for(floor: Floor, tune: Tune, scenes: [Scene]) -> List<List<Cue>> {
  require scenes.size > tune.end()

  List.filled_by(
    tune.notes.size,
    beat => tune.notes[beat].pitches.map(
      pitch => cue_for(floor, scenes[tune.tick_of(beat)], pitch)
    ),
  )
}

fn cue_for(floor: Floor, scene: Scene, pitch: Pitch) -> Cue {
  match scene.place_of(pitch) {
    :hung(tile) if floor.fixtures[tile] == :hammer => :ring(pitch, tile)
    else => :clunk(pitch)
  }
}

pub fn Show.last_tick(self) -> Int { @scenes.size - 1 }

// The notes that don't ring, in order.
pub fn Show.clunks(self) -> List<Note> {
  @tune.in_order().filter(note => @cues[note.beat].has(:clunk(note.pitch)))
}

pub fn Show.rings(self, beat: Int, pitch: Pitch) -> Bool {
  claim result
    == (@tune.notes.get(beat) is some(chord)
      and chord.has(pitch)
      and @scenes[beat_tick(@tune, beat)].place_of(pitch) is :hung(tile)
      and @floor.fixtures[tile] == :hammer)

  @cues.get(beat) is some(cues) and cues.any(cue => cue is :ring(rung, _) and rung == pitch)
}

// Whether every note that rings in the other show also rings in this one.
pub fn Show.rings_all_of(self, other: Show) -> Bool {
  claim result == every beat in 0..other.cues.size {
    every pitch: Pitch { not other.rings(beat, pitch) or @rings(beat, pitch) }
  }

  for beat in 0..other.cues.size {
    if Pitch.all.any(pitch => other.rings(beat, pitch) and not @rings(beat, pitch)) { return false }
  }

  true
}

pub fn Show.clunk_count(self) -> Int { @cues.sum(cues => cues.count(cue => cue is :clunk(_))) }

pub fn Show.melody_clunk_count(self) -> Int { @cues.count(cues => cues.first() is some(:clunk(_))) }

pub fn Show.tiles_driven(self) -> Int {
  List.filled_by(@floor.count(:dock), robot => @tiles_driven_by(robot)).sum()
}

pub fn Show.tiles_driven_by(self, robot: Int) -> Int {
  var total = 0
  for tick in 1..@scenes.size {
    if @scenes[tick].robots[robot] != @scenes[tick - 1].robots[robot] { total += 1 }
  }

  total
}
