import random
import ../rules/design { Design }
import ../rules/samples {
  design_of, floor_after, random_chords, random_design, tune_of, with_swing,
}
import ../rules/show { Show }
import ../rules/songbook { Piece }
import ../rules/tune { Pace }
import ./effort { plenty }
import ./hard_designs { Hard }
import ./helpers { expect_orders_carried_out }
import ./plain_search { true_reason }
import ./reasons { Reason, is_walled_off, reason_for }

fn Bookings.provide_by(
  edit self,
  tune: Tune,
  note: Note,
  policy: Policy,
  steps: Int = plenty,
) -> Attempt {
  notes = tune.in_order()
  ahead = notes[(notes.find(note) else panic("it's in the tune")) + 1..]
  @provide(tune, note, @choices(policy, ahead), steps)
}

// What the player would be told. Like the plain search, this doesn't ask if the hammers are taken.
fn Bookings.reason(self, note: Note, miss: Miss) -> Reason {
  reason_for(miss, is_walled_off(@floor, @distances, note.pitch), false)
}

// Books a tune a note at a time, and has the plain search try each note that's given up.
fn checked_misses(design: Design, policy: Policy) -> List<Reason> {
  (floor, tune) = (design.floor, design.tune)
  distances = Distances(floor)
  reported = propose(floor, distances, tune, policy).misses
  var bookings = Bookings(floor, distances), spent = 0
  for note in tune.in_order() {
    Attempt { miss, steps, .. } =
      bookings.provide_by(tune, note, policy, steps: melody_steps(note.beat) - spent)
    spent += steps
    reason = miss.map(it => bookings.reason(note, it))
    if reason == :crowded {
      expect spent == melody_steps(note.beat)
    } else if reason is not none {
      expect reason == true_reason(Show(floor, tune, bookings.orders()), note)
    }

    // A later booking may mend a miss, but doesn't change its reason.
    expect reported.get(note) == miss or not reported.has(note)
  }

  reported.map((note, miss) => bookings.reason(note, miss))
}

// The clunks of the better policy, with the limit on steps or without it.
fn clunks_with(design: Design, has_limit: Bool) -> Int {
  Design { floor, tune } = design
  distances = Distances(floor)
  counts = Policy.all.map(policy => {
    if has_limit { return propose(floor, distances, tune, policy).misses.size }
    var bookings = Bookings(floor, distances)
    for note in tune.in_order() { _ = bookings.provide_by(tune, note, policy) }
    bookings.misses.size
  })

  min(counts[0], counts[1])
}

fn expect_promises_kept(design: Design, policy: Policy) {
  Design { floor, tune } = design
  proposal = propose(floor, Distances(floor), tune, policy)
  show = Show(floor, tune, proposal.orders)
  expect proposal.misses.keys() == show.clunks()
  expect_orders_carried_out(show, proposal.orders)
}

test "on any floor, every order is carried out and just the promised notes ring" (
  seed: u32,
  policy: Policy,
  is_swung: Bool,
) {
  set_time_limit(120s)
  expect_promises_kept(with_swing(random_design(seed), is_swung), policy)
}

// G is jammed for bar 2, beat 4. But once the next note's robot has set off, the way is clear, and
// G is brought for bar 3 with time to spare.
test "a note isn't missed if its chime comes early for a later one" (policy: Policy) {
  floor =
    "...eA....R..G.....xx.......xE..c.F.....dR......H....x.....DB.......R...R.....HR.x....CR...."
  expect_promises_kept(design_of("{floor}-dededcdGEGGdBcAG-9"), policy)
}

test "on any floor, a note is missed only if no robot can bring it or the steps ran out, and says which" (
  seed: u32,
  policy: Policy,
  is_swung: Bool,
) {
  set_time_limit(120s)
  _ = checked_misses(with_swing(random_design(seed), is_swung), policy)
}

test "so is a note of a chord" (seed: u32, policy: Policy, is_swung: Bool) {
  set_time_limit(120s)
  var design = with_swing(random_chords(seed), is_swung)
  design.tune.notes.truncate(24)
  _ = checked_misses(design, policy)
}

test "the songs' clunks have true reasons" (piece: Piece, policy: Policy) {
  misses = checked_misses(piece.original(), policy)
  expect misses.is_empty() == (piece == :own) and not misses.has(:crowded)
}

test "the generated floors and a crowded one have every kind of miss that a melody can" {
  set_time_limit(120s)
  var seen = Set<Reason>()
  for seed in 0..100 {
    for miss in checked_misses(random_design(u32(seed)), :keep_soonest) { seen.add(miss) }
  }

  for miss in checked_misses(Hard.crowded_at_30.design(), :keep_soonest) { seen.add(miss) }
  expect seen == Set.of(Reason.all.filter(miss => miss is not :halted | :taken | :gave_way))
}

test "a miss is canceled just if its chime is up by its tick" {
  floor = floor_after([:remove(:robot)])

  // At a pace of 4, G is one tick late for the fourth beat. At 5, A is just in time.
  tune = tune_of(each("CD.G G...", "CD.A A..."), Pace(each(4..=12)))
  distances = Distances(floor)
  var bookings = Bookings(floor, distances)
  [first, second, missed, last] = tune.in_order() else panic("there are four notes")
  for note in [first, second] {
    expect bookings.provide_by(tune, note, :keep_soonest).miss is none
  }

  bookings.misses[missed] = :traffic
  expect bookings.provide_by(tune, last, :keep_soonest).miss is none
  rings = Show(floor, tune, bookings.orders()).cues[3][0] is :ring(_, _)
  expect bookings.misses.is_empty() == rings
}

test "a robot that's blocked however soon it sets off is jammed, and not late" {
  floor =
    "..RD.........xH.....Fx...xxxxe.xxx.G....dBxc.x..x.x.xR................R..A.xx..x.x......E.C"
  design = design_of("{floor}-.CCEcedC.Dd.AB..EBBFCBE.d.F.BceCDEG.cBGEddGEAdBeA.ECFCEA-4")
  expect checked_misses(design, :keep_busiest).has(:jammed)
}

test "wherever a search is cut short, the other reasons stay true and the promises are kept" (
  seed: u32,
  policy: Policy,
) {
  set_time_limit(120s)
  Design { floor, tune } = random_design(seed)
  distances = Distances(floor)
  var bookings = Bookings(floor, distances), rng = random.new(seed)
  notes = tune.in_order().filter(note => note.beat < 16)
  for note in notes {
    orders = bookings.orders()
    miss = bookings.provide_by(tune, note, policy, steps: rng.below(150)).miss else continue
    expect bookings.orders() == orders

    // A wall is found without a search, so it's never put down to crowding.
    truth = true_reason(Show(floor, tune, orders), note)
    reason = bookings.reason(note, miss)
    expect truth == reason or (reason == :crowded and truth is not some(:walled_off | :occupied))
  }

  cues = Show(floor, tune, bookings.orders()).cues
  for note in notes {
    expect cues[note.beat].has(:clunk(note.pitch)) == bookings.misses.has(note)
  }
}

test "the limit adds a clunk to at most one generated design in a hundred" {
  set_time_limit(120s)
  designs = List.filled_by(1000, seed => random_design(u32(seed)))
  expect designs.count(it => clunks_with(it, true) > clunks_with(it, false)) <= 10
}

test "the crowded floors have as many clunks as they would with no limit" {
  (hard, clunks) = each((Hard.crowded_at_30, 19), (Hard.crowded_at_45, 43))
  expect clunks_with(hard.design(), each(true, false)) == clunks
}
