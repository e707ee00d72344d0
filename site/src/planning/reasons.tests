// Examples of the reasons, in the table's order. dispatch.tests checks them against a plain search.
import ../rules/samples {
  design_of, floor_after, floor_of, long_way_round, plain_plan, studio, tune_of, walled_c,
}
import ../rules/scene { Order }
import ./helpers { plan_for, reasons_in }
import ./planner { plan }

test "a note that was promised, and then lost to an unsafe order, is put down to the halt" {
  floor = floor_of(plain_plan)

  // The first robot would drive into C's shelf.
  show = Show(floor, tune_of("C...", 6), [[Order.drive(0)], []])
  expect explain(show, Distances(floor), Map()).values().map(it => it.excuse)
    == ["Halted for safety"]
}

test "a shelf behind a crate is walled off" {
  expect reasons_in(plan(floor_after([:stack(17)]), tune_of("GC..", 6)))
    == [some(Reason.walled_off), none]
}

test "a shelf that cuts the robot off from the hammer isn't taken for a jam" {
  floor = floor_of("DEFGABcdexxxx R.C.Hxxxxxxxx" + "x".repeat(65))
  expect reasons_in(plan(floor, tune_of("C...", 6)))[0] == :walled_off
}

test "a wall is the reason, even when higher notes have every hammer" {
  expect reasons_in(plan_for(design_of("{walled_c}-(CDEG)...-6")))
    == [none, none, some(Reason.taken), some(Reason.walled_off)]
}

test "a chord's higher notes get the hammers" {
  expect reasons_in(plan_for(design_of("{studio}-(CEGc)...-6")))
    == [none, none, some(Reason.taken), some(Reason.taken)]
}

test "a hammer that no robot can reach isn't said to be taken" {
  walled = "CDEFGABcdexxx R...........x .H..........x" + "x".repeat(51) + "H"
  expect reasons_in(plan(floor_of(walled), tune_of("(CE)...", 6))) == [none, some(Reason.gave_way)]
}

// The third hammer is set in a wall between D's room and the one with E′. Once D is on it, the
// robot that has E′ can't clear it.
test "a note that would spoil the last bar gives way, and the harmony between them rings" {
  floor = "CEFGABcdxxxxx R........Hxxx xxxxHxxxxxxxx DRHRexxxxxxxx" + "x".repeat(39)
  tune = tune_of("(DG)" + "(CG)".repeat(62) + "e", 6)
  planned = plan(floor_of(floor), tune)
  expect planned.misses.keys() == [Note { beat: 0, pitch: :d }]
  expect planned.misses.values() == [Reason.gave_way]
}

test "a hammer that was loaded from another room isn't taken for a wall" {
  floor = floor_of("EFGABcdexxxxx xxxxxxxxxxxxx CRHRDxxxxxxxx" + "x".repeat(52))
  expect reasons_in(plan(floor, tune_of("CDE.", 6)))
    == [none, some(Reason.occupied), some(Reason.walled_off)]
  expect plan(floor, tune_of(".D..", 6)).show.clunk_count() == 0
}

test "a long way round a shelf isn't taken for a jam" {
  expect reasons_in(plan(floor_of(long_way_round), tune_of("C...", 6)))[0] == :too_late
}

test "a robot that's parked in the only aisle is a jam" {
  floor = floor_of("CDEFGABcdexxx R.R.Hxxxxxxxx" + "x".repeat(65))
  expect reasons_in(plan(floor, tune_of("C...", 6)))[0] == :jammed
}
