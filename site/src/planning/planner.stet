// Turns a floor and a tune into the best show that the planner can find.
import ../rules/floor { Floor }
import ../rules/pitch { Pitch }
import ../rules/show { Show }
import ../rules/tune { Note, Tune }
import ./dispatch { Miss, Proposal, propose }
import ./distances { Distances }
import ./effort { harmony_steps }
import ./harmony { Harmonies, forgo_harmony, harmonize }
import ./policy { Policy }

// The show decides which notes are clunks. `misses` only adds the planner's reason for each.
pub data Plan { show: Show, misses: Map<Note, Miss> }

// One policy's plan for a melody.
type Draft { policy: Policy, proposal: Proposal, show: Show }

pub fn plan(floor: Floor, tune: Tune) -> Plan {
  claim result.show.floor == floor and result.show.tune == tune

  spec lead = best_draft(floor, Distances(floor), tune.melody()).show
  claim if tune == tune.melody() { result.show == lead }
  claim result.show.rings_all_of(lead)

  (distances, melody) = (Distances(floor), tune.melody())
  alone = best_draft(floor, distances, melody)
  if tune == melody {
    return Plan { show: alone.show, misses: alone.proposal.misses }
  }

  if best_harmony(floor, distances, tune, alone) is some(full) { return full }
  plan_of(alone.show.with_tune(tune), forgo_harmony(floor, distances, tune, alone.proposal).misses)
}

// Whatever rings with all the harmony erased also rings with it there.
pub proof fn harmony_spares_the_melody(floor: Floor, tune: Tune, beat: Int, pitch: Pitch) {
  claim if plan(floor, tune.melody()) returns alone {
    if plan(floor, tune) returns full {
      not alone.show.rings(beat, pitch) or full.show.rings(beat, pitch)
    }
  }
}

// The plan with the fewest clunks, of those that keep the melody. Salvaging has to do better to
// win.
fn best_harmony(floor: Floor, distances: Distances, tune: Tune, alone: Draft) -> Plan? {
  claim if result is some(kept) {
    kept.show.floor == floor and kept.show.tune == tune and kept.show.rings_all_of(alone.show)
  }

  Harmonies { whole, salvaged } =
    harmonize(floor, distances, tune, alone.policy, alone.proposal, harmony_steps)
  first = plan_if_melody_kept(floor, tune, whole, alone.show)
  proposal = salvaged else return first
  second = plan_if_melody_kept(floor, tune, proposal, alone.show) else return first
  if first is some(kept) and kept.show.clunk_count() <= second.show.clunk_count() { return first }
  second
}

fn plan_if_melody_kept(floor: Floor, tune: Tune, proposal: Proposal, lead: Show) -> Plan? {
  claim if result is some(kept) {
    kept.show.floor == floor and kept.show.tune == tune and kept.show.rings_all_of(lead)
  }

  full = plan_of(Show(floor, tune, proposal.orders), proposal.misses)
  if full.show.rings_all_of(lead) { full } else { none }
}

fn best_draft(floor: Floor, distances: Distances, melody: Tune) -> Draft {
  claim result.show.floor == floor and result.show.tune == melody

  // No policy would have fewer clunks, going by what's heard and not by what it promised, or as few
  // with less driving.
  claim every policy in Policy.all {
    (best, other) = (result.show, draft_by(floor, distances, melody, policy).show)
    best.clunk_count() < other.clunk_count()
      or (best.clunk_count() == other.clunk_count() and best.tiles_driven() <= other.tiles_driven())
  }

  drafts = Policy.all.map(policy => draft_by(floor, distances, melody, policy))
  drafts.min_by(it => (it.show.clunk_count(), it.show.tiles_driven()))
    else panic("there are policies")
}

fn draft_by(floor: Floor, distances: Distances, melody: Tune, policy: Policy) -> Draft {
  proposal = propose(floor, distances, melody, policy)
  Draft { policy, show: Show(floor, melody, proposal.orders), proposal }
}

// Harmony that was left out rings anyway if its chime happens to be up. So only the show can tell
// which notes need a reason, and whether higher ones have all the hammers.
fn plan_of(take show: Show, reasons: Map<Note, Miss>) -> Plan {
  claim result.show == show

  var misses = Map<Note, Miss>()
  for note in show.clunks() {
    miss = reasons.get(note) else continue
    higher =
      show.cues[note.beat].count(cue => cue is :ring(pitch, _) and Int(pitch) > Int(note.pitch))
    misses[note] = if miss != :walled_off and higher == show.floor.count(:hammer) {
      :taken
    } else {
      miss
    }
  }

  Plan { show, misses }
}
