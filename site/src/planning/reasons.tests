import ../rules/samples { floor_of, plain_plan, tune_of }
import ../rules/scene { Order }

test "a note that was promised, and then lost to an unsafe order, is put down to the halt" {
  floor = floor_of(plain_plan)

  // The first robot would drive into C's shelf.
  show = Show(floor, tune_of("C...", 6), [[Order.drive(0)], []])
  expect explain(show, Distances(floor), Map()).values().map(it => it.excuse)
    == ["Halted for safety"]
}
