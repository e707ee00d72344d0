// Turns a floor and a tune into the best show that the planner can find.
import ../rules/floor { Floor }
import ../rules/show { Show }
import ../rules/tune { Tune }
import ./dispatch { Miss, propose }
import ./distances { Distances }
import ./policy { Policy }

// The show decides which notes are clunks. `misses` only adds the planner's reason for each.
pub data Plan { show: Show, misses: List<Miss?> }

pub fn plan(floor: Floor, tune: Tune) -> Plan {
  claim result.show.floor == floor and result.show.tune == tune

  distances = Distances(floor)
  proposals = Policy.all.map(policy => propose(floor, distances, tune, policy))
  best = proposals.min_by(proposal => {
    drives = proposal.orders.sum(orders => orders.count(order => order is :drive(_)))
    (proposal.misses.count(miss => miss is not none), drives)
  }) else panic("there are policies")

  Plan { show: Show(floor, tune, best.orders), misses: best.misses }
}
