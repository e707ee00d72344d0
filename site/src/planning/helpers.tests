// Steps and checks that the planner's tests share.
import ../rules/design { Design }
import ../rules/scene { Order }
import ../rules/show { Show }
import ./planner { Plan, plan }
import ./reasons { Reason }

pub fn plan_for(design: Design) -> Plan { plan(design.floor, design.tune) }

// The reason for each note in turn, or none for one that rings.
pub fn reasons_in(planned: Plan) -> List<Reason?> {
  planned.show.tune.in_order().map(note => planned.misses.get(note))
}

// Each clunk is listed, and is a note that the planner knew it had missed.
pub fn expect_clunks_explained(planned: Plan) {
  expect planned.misses.keys() == planned.show.clunks()
  expect not planned.misses.values().has(Reason.halted)
}

// A show halts at an unsafe order, so this is what finds a planner that would cause a crash.
pub fn expect_orders_carried_out(show: Show, orders: [List<Order>]) {
  for tick in 0..show.last_tick() {
    due = orders.map(list => list.get(tick) else :wait)
    expect show.scenes[tick].after(show.floor, due) == show.scenes[tick + 1]
    expect Set.of(show.scenes[tick + 1].chimes).size == 10
  }

  expect show.scenes[show.last_tick()].robots == show.floor.tiles_with(:dock)
}
