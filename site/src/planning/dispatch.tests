import ../rules/design { Design }
import ../rules/samples { design_of, floor_after, random_design, tune_of }
import ../rules/show { Show }
import ../rules/songbook { Piece }
import ../rules/tune { Pace }
import ./plain_search { true_miss }

// Books a tune a beat at a time, and has the plain search try each note that's given up.
fn checked_misses(design: Design, policy: Policy) -> List<Miss> {
  (floor, tune) = (design.floor, design.tune)
  distances = Distances(floor)
  reported = propose(floor, distances, tune, policy).misses
  var bookings = Bookings(floor, distances)
  for beat in 0..tune.notes.size {
    miss = bookings.provide(tune, beat, policy)
    if miss is not none {
      expect miss == true_miss(Show(floor, tune, bookings.orders()), beat)
    }

    // A later booking may mend a miss, but doesn't change its reason.
    expect reported[beat] == miss or reported[beat] is none
  }

  reported.filter_map(miss => miss)
}

test "on any floor, a note is missed only if no robot can bring it, and for a true reason" (
  seed: u32,
  policy: Policy,
) {
  set_time_limit(120s)
  _ = checked_misses(random_design(seed), policy)
}

test "the songs' clunks have true reasons" (piece: Piece, policy: Policy) {
  expect checked_misses(piece.original(), policy).is_empty() == (piece == :own)
}

test "the generated floors have every kind of miss" {
  set_time_limit(120s)
  var seen = Set<Miss>()
  for seed in 0..100 {
    for miss in checked_misses(random_design(u32(seed)), :keep_soonest) { seen.add(miss) }
  }

  expect seen == Set.of(Miss.all)
}

test "a miss is canceled just if its chime is up by its tick" {
  floor = floor_after([:remove(:robot)])

  // At a pace of 4, G is one tick late for the fourth beat. At 5, A is just in time.
  tune = tune_of(each("CD.G G...", "CD.A A..."), Pace(each(4..=12)))
  distances = Distances(floor)
  var bookings = Bookings(floor, distances)
  for beat in 0..2 { expect bookings.provide(tune, beat, :keep_soonest) is none }
  bookings.misses = [none, none, none, some(Miss.jammed)]
  expect bookings.provide(tune, 4, :keep_soonest) is none
  rings = Show(floor, tune, bookings.orders()).cues[3] is :ring(_, _)
  expect (bookings.misses[3] is none) == rings
}

test "a robot that's blocked however soon it sets off is jammed, and not late" {
  floor =
    "..RD.........xH.....Fx...xxxxe.xxx.G....dBxc.x..x.x.xR................R..A.xx..x.x......E.C"
  design = design_of("{floor}-.CCEcedC.Dd.AB..EBBFCBE.d.F.BceCDEG.cBGEddGEAdBeA.ECFCEA-4")
  expect checked_misses(design, :keep_busiest).has(:jammed)
}
