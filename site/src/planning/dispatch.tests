import random
import ../rules/design { Design }
import ../rules/samples { crowded_codes, design_of, floor_after, random_design, tune_of }
import ../rules/show { Show }
import ../rules/songbook { Piece }
import ../rules/tune { Pace }
import ./effort { plenty }
import ./plain_search { true_miss }

// Books a tune a beat at a time, and has the plain search try each note that's given up.
fn checked_misses(design: Design, policy: Policy) -> List<Miss> {
  (floor, tune) = (design.floor, design.tune)
  distances = Distances(floor)
  reported = propose(floor, distances, tune, policy).misses
  var bookings = Bookings(floor, distances)
  for beat in 0..tune.notes.size {
    miss = bookings.provide(tune, beat, policy)
    if miss == :crowded {
      expect bookings.effort == Effort(0)
    } else if miss is not none {
      expect miss == true_miss(Show(floor, tune, bookings.orders()), beat)
    }

    // A later booking may mend a miss, but doesn't change its reason.
    expect reported[beat] == miss or reported[beat] is none
  }

  reported.filter_map(miss => miss)
}

test "on any floor, a note is missed only if no robot can bring it or the steps ran out, and says which" (
  seed: u32,
  policy: Policy,
) {
  set_time_limit(120s)
  _ = checked_misses(random_design(seed), policy)
}

test "the songs' clunks have true reasons" (piece: Piece, policy: Policy) {
  misses = checked_misses(piece.original(), policy)
  expect misses.is_empty() == (piece == :own) and not misses.has(:crowded)
}

test "the generated floors and a crowded one have every kind of miss" {
  set_time_limit(120s)
  var seen = Set<Miss>()
  for seed in 0..100 {
    for miss in checked_misses(random_design(u32(seed)), :keep_soonest) { seen.add(miss) }
  }

  for miss in checked_misses(design_of(crowded_codes[0]), :keep_soonest) { seen.add(miss) }
  expect seen == Set.of(Miss.all)
}

test "a miss is canceled just if its chime is up by its tick" {
  floor = floor_after([:remove(:robot)])

  // At a pace of 4, G is one tick late for the fourth beat. At 5, A is just in time.
  tune = tune_of(each("CD.G G...", "CD.A A..."), Pace(each(4..=12)))
  distances = Distances(floor)
  var bookings = Bookings(floor, distances)
  for beat in 0..2 { expect bookings.provide(tune, beat, :keep_soonest) is none }
  bookings.misses = [none, none, none, some(Miss.jammed)]
  expect bookings.provide(tune, 4, :keep_soonest) is none
  rings = Show(floor, tune, bookings.orders()).cues[3] is :ring(_, _)
  expect (bookings.misses[3] is none) == rings
}

test "a robot that's blocked however soon it sets off is jammed, and not late" {
  floor =
    "..RD.........xH.....Fx...xxxxe.xxx.G....dBxc.x..x.x.xR................R..A.xx..x.x......E.C"
  design = design_of("{floor}-.CCEcedC.Dd.AB..EBBFCBE.d.F.BceCDEG.cBGEddGEAdBeA.ECFCEA-4")
  expect checked_misses(design, :keep_busiest).has(:jammed)
}

test "wherever a search is cut short, the other reasons stay true and the promises are kept" (
  seed: u32,
  policy: Policy,
) {
  set_time_limit(120s)
  Design { floor, tune } = random_design(seed)
  distances = Distances(floor)
  var bookings = Bookings(floor, distances), rng = random.new(seed)
  for beat in 0..min(tune.notes.size, 16) {
    bookings.effort = Effort(rng.below(150))
    orders = bookings.orders()
    miss = bookings.search_for(tune, beat, policy) catch OutOfSteps(_) { Miss.crowded }
    bookings.misses.push(miss)
    if miss is none { continue }
    expect bookings.orders() == orders

    // A wall is found without a search, so it's never put down to crowding.
    truth = true_miss(Show(floor, tune, orders), beat)
    expect miss == truth or (miss == :crowded and truth is not some(:walled_off | :occupied))
  }

  cues = Show(floor, tune, bookings.orders()).cues
  for beat, miss in bookings.misses { expect (cues[beat] is :clunk(_)) == (miss is not none) }
}

// The clunks of the better policy, if the searches have this many steps to begin with.
fn clunks_with(design: Design, effort: Effort) -> Int {
  distances = Distances(design.floor)
  counts = Policy.all.map(policy => {
    var bookings = Bookings { ..Bookings(design.floor, distances), effort }
    for beat in 0..design.tune.notes.size {
      miss = bookings.provide(design.tune, beat, policy)
      bookings.misses.push(miss)
    }

    bookings.misses.count(miss => miss is not none)
  })

  min(counts[0], counts[1])
}

test "the limit adds a clunk to at most one generated design in a hundred" {
  set_time_limit(120s)
  designs = List.filled_by(1000, seed => random_design(u32(seed)))
  expect designs.count(it => clunks_with(it, Effort()) > clunks_with(it, Effort(plenty))) <= 10
}

test "the crowded floors have as many clunks as they would with no limit" {
  (code, clunks) = each((crowded_codes[0], 19), (crowded_codes[1], 43))
  expect clunks_with(design_of(code), each(Effort(), Effort(plenty))) == clunks
}
