// Turns a floor and a tune into the best show that the planner can find.
import ../rules/floor { Floor }
import ../rules/show { Show }
import ../rules/tune { Note, Tune }
import ./dispatch { Miss, propose }
import ./distances { Distances }
import ./policy { Policy }

// The show decides which notes are clunks. `misses` only adds the planner's reason for each.
pub data Plan { show: Show, misses: Map<Note, Miss> }

pub fn plan(floor: Floor, tune: Tune) -> Plan {
  claim result.show.floor == floor and result.show.tune == tune

  // No policy would have fewer clunks, going by what's heard and not by what it promised, or as few
  // with less driving.
  claim every policy in Policy.all {
    (best, other) = (result.show, plan_by(floor, Distances(floor), tune, policy).show)
    best.clunk_count() < other.clunk_count()
      or (best.clunk_count() == other.clunk_count() and best.tiles_driven() <= other.tiles_driven())
  }

  distances = Distances(floor)
  plans = Policy.all.map(policy => plan_by(floor, distances, tune, policy))
  plans.min_by(it => (it.show.clunk_count(), it.show.tiles_driven()))
    else panic("there are policies")
}

fn plan_by(floor: Floor, distances: Distances, tune: Tune, policy: Policy) -> Plan {
  proposal = propose(floor, distances, tune, policy)
  Plan { show: Show(floor, tune, proposal.orders), misses: proposal.misses }
}
