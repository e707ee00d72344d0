// Turns a floor and a tune into the best show that the planner can find.
import ../rules/floor { Floor }
import ../rules/pitch { Pitch }
import ../rules/show { Show }
import ../rules/tune { Note, Tune }
import ./dispatch { Proposal, propose }
import ./distances { Distances }
import ./effort { harmony_steps }
import ./harmony { Harmonies, harmonize }
import ./policy { Policy }
import ./reasons { Reason, explain }
import ./salvage { give_up_harmony }

// The show decides which notes are clunks. `misses` lists them in order, with a reason for each.
pub data Plan { show: Show, misses: Map<Note, Reason> }

// One policy's plan for a melody.
type Draft { policy: Policy, proposal: Proposal, show: Show }

pub fn plan(floor: Floor, tune: Tune) -> Plan {
  claim result.show.floor == floor and result.show.tune == tune

  spec lead = best_draft(floor, Distances(floor), tune.melody()).show
  claim if tune == tune.melody() { result.show == lead }
  claim result.show.rings_all_of(lead)

  (distances, melody) = (Distances(floor), tune.melody())
  alone = best_draft(floor, distances, melody)
  if tune == melody { return plan_of(alone.show, distances, alone.proposal) }
  if best_harmony(floor, distances, tune, alone) is some(full) { return full }
  plan_of(alone.show.with_tune(tune), distances, give_up_harmony(alone.proposal, tune))
}

// Whatever rings with all the harmony erased also rings with it there.
pub proof fn harmony_spares_the_melody(floor: Floor, tune: Tune, beat: Int, pitch: Pitch) {
  claim if plan(floor, tune.melody()) returns alone {
    if plan(floor, tune) returns full {
      not alone.show.rings(beat, pitch) or full.show.rings(beat, pitch)
    }
  }
}

// The plan with the fewest clunks, of those that keep the melody. The first wins a tie.
fn best_harmony(floor: Floor, distances: Distances, tune: Tune, alone: Draft) -> Plan? {
  claim if result is some(kept) {
    kept.show.floor == floor and kept.show.tune == tune and kept.show.rings_all_of(alone.show)
  }

  Harmonies { whole, salvaged } =
    harmonize(floor, distances, tune, alone.policy, alone.proposal, harmony_steps)
  first = plan_if_melody_kept(floor, distances, tune, whole, alone.show)
  proposal = salvaged else return first
  second = plan_if_melody_kept(floor, distances, tune, proposal, alone.show) else return first
  if first is some(kept) and kept.show.clunk_count() <= second.show.clunk_count() { return first }
  second
}

fn plan_if_melody_kept(
  floor: Floor,
  distances: Distances,
  tune: Tune,
  proposal: Proposal,
  lead: Show,
) -> Plan? {
  claim if result is some(kept) {
    kept.show.floor == floor and kept.show.tune == tune and kept.show.rings_all_of(lead)
  }

  show = Show(floor, tune, proposal.orders)
  if show.rings_all_of(lead) { plan_of(show, distances, proposal) } else { none }
}

fn best_draft(floor: Floor, distances: Distances, melody: Tune) -> Draft {
  claim result.show.floor == floor and result.show.tune == melody

  // No policy would have fewer clunks, going by what's heard and not by what it promised, or as few
  // with less driving.
  claim every policy in Policy.all {
    (best, other) = (result.show, draft_by(floor, distances, melody, policy).show)
    best.clunk_count() < other.clunk_count()
      or (best.clunk_count() == other.clunk_count() and best.tiles_driven() <= other.tiles_driven())
  }

  drafts = Policy.all.map(policy => draft_by(floor, distances, melody, policy))
  drafts.min_by(it => (it.show.clunk_count(), it.show.tiles_driven()))
    else panic("there are policies")
}

fn draft_by(floor: Floor, distances: Distances, melody: Tune, policy: Policy) -> Draft {
  proposal = propose(floor, distances, melody, policy)
  Draft { policy, show: Show(floor, melody, proposal.orders), proposal }
}

fn plan_of(take show: Show, distances: Distances, proposal: Proposal) -> Plan {
  claim result.show == show

  misses = explain(show, distances, proposal.misses)
  Plan { show, misses }
}
