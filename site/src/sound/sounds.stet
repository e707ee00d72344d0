// What there is to hear in a show.
import ../rules/pitch { Pitch }
import ../rules/show { Show }
import ../rules/tune { beat_tick, lead_in }

// A latch is the soft click of a chime's being handed over.
pub type Sound = chime(Pitch) | clunk | latch

pub fn note_at(show: Show, tick: Int) -> Sound? {
  // No chime is heard unless it's at a hammer at that very tick.
  claim if result is some(:chime(pitch)) {
    show.scenes[tick].place_of(pitch) is :hung(tile) and show.floor.fixtures[tile] == :hammer
  }

  // Every beat sounds as it's marked.
  claim every beat, cue in show.cues {
    if tick == beat_tick(show.tune.pace, beat) {
      match cue {
        :rest => result is none
        :ring(pitch, _) => result == :chime(pitch)
        :clunk(_) => result == :clunk
      }
    }
  }

  // No note is heard between beats.
  claim if result is not none {
    any beat in 0..show.cues.size { tick == beat_tick(show.tune.pace, beat) }
  }

  if tick < lead_in or (tick - lead_in) % show.tune.pace != 0 { return none }
  match try show.cues.get((tick - lead_in) / show.tune.pace) {
    :rest => none
    :ring(pitch, _) => :chime(pitch)
    :clunk(_) => :clunk
  }
}

pub fn has_latch_at(show: Show, tick: Int) -> Bool {
  1 <= tick <= show.last_tick() and show.scenes[tick].chimes != show.scenes[tick - 1].chimes
}
