// What there is to hear in a show.
import ../rules/pitch { Pitch }
import ../rules/show { Cue, Show }
import ../rules/tune { beat_tick }

// A latch is the soft click of a chime's being handed over.
pub type Sound = chime(Pitch) | clunk | latch

pub fn notes_at(show: Show, tick: Int) -> List<Sound> {
  // No chime is heard unless it's at a hammer at that very tick.
  claim every pitch: Pitch {
    if result.has(:chime(pitch)) {
      show.scenes[tick].place_of(pitch) is :hung(tile) and show.floor.fixtures[tile] == :hammer
    }
  }

  // Every beat sounds as it's marked.
  claim every beat, cues in show.cues {
    if tick == beat_tick(show.tune, beat) { result == sounds_of(cues) }
  }

  // No note is heard between beats.
  claim if not result.is_empty() {
    any beat in 0..show.cues.size { tick == beat_tick(show.tune, beat) }
  }

  latest = show.tune.beat_at(tick)
  if tick != show.tune.tick_of(latest) { return [] }
  cues = show.cues.get(latest) else return []
  sounds_of(cues)
}

fn sounds_of(cues: [Cue]) -> List<Sound> {
  // There's a chime for each note that rings, one clunk however many are missed, and nothing else.
  claim every pitch: Pitch {
    result.count(sound => sound == :chime(pitch))
      == cues.count(cue => cue is :ring(rung, _) and rung == pitch)
  }

  claim result.count(sound => sound == :clunk)
    == if any cue in cues { cue is :clunk(_) } { 1 } else { 0 }
  claim not result.has(:latch)

  var sounds = List<Sound>()
  for cue in cues {
    if cue is :ring(pitch, _) { sounds.push(:chime(pitch)) }
  }

  if cues.any(cue => cue is :clunk(_)) { sounds.push(:clunk) }
  sounds
}

pub fn has_latch_at(show: Show, tick: Int) -> Bool {
  1 <= tick <= show.last_tick() and show.scenes[tick].chimes != show.scenes[tick - 1].chimes
}
