// Ways to get rid of clunks. Each is planned in full before it's offered, so its promise is exact.
import ../rules/design { Design }
import ../rules/floor { Equipment }
import ../rules/tune { Pace, slowest_pace }
import ./planner { plan }

pub type Remedy = slow_down(Pace) | add(Equipment)

pub data Advice { remedy: Remedy, clunks_left: Int }

pub fn Remedy.apply(self, edit design: Design) {
  match self {
    :slow_down(pace) => design.tune.pace = pace
    :add(equipment) => design.floor.add(equipment)
  }
}

// The remedies that would leave fewer clunks than there are now.
pub fn advise(design: Design, clunks: Int) -> List<Advice> {
  if clunks == 0 { return [] }
  var tried = Equipment.all.map(equipment => try_out(design, :add(equipment)))
  if best_tempo(design) is some(advice) { tried.push(advice) }
  tried.filter(advice => advice.clunks_left < clunks)
}

// Of the gentler tempos that leave the fewest clunks, this is the quickest.
fn best_tempo(design: Design) -> Advice? {
  var tried = List<Advice>()
  for pace in design.tune.pace + 1..=slowest_pace {
    advice = try_out(design, :slow_down(pace))
    if advice.clunks_left == 0 { return advice }
    tried.push(advice)
  }

  tried.min_by(advice => advice.clunks_left)
}

fn try_out(take design: Design, remedy: Remedy) -> Advice {
  remedy.apply(edit design)
  Advice { remedy, clunks_left: plan(design.floor, design.tune).show.clunk_count() }
}
