// Which notes the finished plan delivers, first for melodies and then for chords. Why the others
// clunk is in reasons.tests, and what happens at the limit on steps is in salvage.tests.
import ../rules/design { Design }
import ../rules/samples {
  design_of, floor_after, floor_of, long_way_round, plain_plan, random_chords, random_design,
  studio, tune_of, with_swing,
}
import ../rules/songbook { Piece }
import ./helpers { expect_clunks_explained, plan_for, reasons_in }

const lone_robot = plain_plan.replace("R.R", "R..")

test "a chime that's used again stays on its hammer" {
  show = plan(floor_of(lone_robot), tune_of("CC.C", 3)).show
  expect show.clunk_count() == 0 and show.tiles_driven() == 2
}

test "an often-used chime stays while others come and go" {
  show = plan(floor_after([:add(:hammer)]), tune_of("CDCE CFCG", 12)).show
  expect show.clunk_count() == 0
  expect show.scenes[24..=96].all(scene => scene.place_of(:c) == :hung(27))
}

test "one robot can trade two chimes back and forth without going back to the shelves" {
  show = plan(floor_of(lone_robot), tune_of("CGCG CGCG", 3)).show
  expect show.clunk_count() == 0
}

test "a gentler tempo, another robot or a nearer shelf each mends a clunk" {
  floor = floor_of(lone_robot)
  tune = tune_of("CDe.", 6)
  expect reasons_in(plan(floor, tune)) == [none, none, some(Reason.too_late)]

  expect plan(floor_of(plain_plan), tune).show.clunk_count() == 0
  expect plan(floor_of(lone_robot.replace("EFGABcde", "eFGABcdE")), tune).show.clunk_count() == 0
  expect plan(floor, tune_of("CDG.", 6)).show.clunk_count() == 1
  expect plan(floor, tune_of("CDG.", 10)).show.clunk_count() == 0
}

test "a robot with time to spare doesn't wait at home until it's too late" {
  tune = tune_of(".D.. .... .... .... ...D C...", 6)
  expect plan(floor_of(long_way_round), tune).show.clunk_count() == 0
}

// Parked robots make the trip longer than it looks, so it matters which side B is taken from.
test "a robot tries the other side of a shelf before a note is given up" {
  floor =
    "x.x..F......x..ex..R...x...x........dR.B..x....xxAH...D.x...x..G.x....cR.Rx...x.ERC.....x.."
  expect reasons_in(plan(floor_of(floor), tune_of("B...", 4)))[0] is none
}

test "nobody moves for a tune of rests" {
  expect plan(floor_of(plain_plan), tune_of("....", 6)).show.tiles_driven() == 0
}

test "three hammers ring four triads" {
  floor = studio.replace(".H.H..", "H.H.H.")
  show = plan_for(design_of("{floor}-(CEG).(CFA).(DGB).(EGc).-6")).show
  expect show.floor.count(:hammer) == 3 and show.tune.note_count() == 12 and show.clunk_count() == 0
}

test "Ode to Joy keeps its melody, and most of its harmony rings too" {
  floor = Piece.ode.original().floor.letters()
  planned = plan_for(design_of("{floor}-(CE)E(DF)(EG)(EG)(DF)(CE)DCCD(CE)(CE)DD.-6"))
  clunks = planned.show.clunks()
  expect clunks.size == 2 and not clunks.any(note => planned.show.tune.is_melody(note))
  expect reasons_in(planned).has(Reason.gave_way)
}

test "a drone stays on its hammer under a moving melody" {
  show = plan_for(design_of("{studio}-(CE)(CF)(CG)(CA)(CG)(CF)(CE)(CD)-9")).show
  expect show.clunk_count() == 0
  expect Set.of(show.scenes[24..=87].map(scene => scene.place_of(:c))).size == 1
}

test "on any floor, harmony costs the melody nothing, and hammers are taken just when it's said" (
  seed: u32,
  is_swung: Bool,
) {
  set_time_limit(120s)
  Design { floor, tune } = with_swing(random_chords(seed), is_swung)
  planned = plan(floor, tune)
  lost = plan(floor, with_swing(random_design(seed), is_swung).tune).show.clunks()
  expect_clunks_explained(planned)
  for note, miss in planned.misses {
    cues = planned.show.cues[note.beat]
    higher = cues[..cues.find(:clunk(note.pitch)) else panic("it's a clunk")]
    expect not higher.is_empty() or lost.has(note)
    are_all_taken = floor.tiles_with(:hammer)
      .all(tile => higher.any(cue => cue is :ring(_, hammer) and hammer == tile))
    expect miss == :walled_off or (miss == :taken) == are_all_taken
  }
}
