// Ways to get rid of clunks. Each is planned in full before it's offered, so its promise is exact.
import ../rules/design { Design }
import ../rules/floor { Equipment }
import ../rules/tune { Pace, slowest_pace }
import ./planner { plan }

pub type Remedy = slow_down(Pace) | add(Equipment)

pub data Advice { remedy: Remedy, clunks_left: Int }

pub fn Remedy.apply(self, edit design: Design) {
  match self {
    :slow_down(pace) => design.tune.pace = pace
    :add(equipment) => design.floor.add(equipment)
  }
}

// The remedies to try, in groups from each of which one is offered. The mildest come first.
pub fn remedy_groups(design: Design) -> List<List<Remedy>> {
  var tempos = List<Remedy>()
  for pace in design.tune.pace + 1..=slowest_pace { tempos.push(:slow_down(pace)) }
  [[:add(:robot)], [:add(:hammer)], tempos]
}

pub fn try_out(take design: Design, remedy: Remedy) -> Advice {
  remedy.apply(edit design)
  Advice { remedy, clunks_left: plan(design.floor, design.tune).show.clunk_count() }
}
