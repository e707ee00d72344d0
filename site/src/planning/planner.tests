import codec
import sha256
import ../rules/design { Design }
import ../rules/samples {
  design_of, floor_after, floor_of, plain_plan, random_chords, random_design, tune_of, with_swing,
}
import ../rules/songbook { Piece }
import ./hard_designs { Hard }

const lone_robot = plain_plan.replace("R.R", "R..")

// The reason for each note in turn, or none for one that rings.
fn Plan.reasons(self) -> List<Reason?> { @show.tune.in_order().map(note => @misses.get(note)) }

test "a chime that's used again stays on its hammer" {
  show = plan(floor_of(lone_robot), tune_of("CC.C", 3)).show
  expect show.clunk_count() == 0 and show.tiles_driven() == 2
}

test "an often-used chime stays while others come and go" {
  show = plan(floor_after([:add(:hammer)]), tune_of("CDCE CFCG", 12)).show
  expect show.clunk_count() == 0
  expect show.scenes[24..=96].all(scene => scene.place_of(:c) == :hung(27))
}

test "one robot can trade two chimes back and forth without going back to the shelves" {
  show = plan(floor_of(lone_robot), tune_of("CGCG CGCG", 3)).show
  expect show.clunk_count() == 0
}

test "a gentler tempo, another robot or a nearer shelf each mends a clunk" {
  floor = floor_of(lone_robot)
  tune = tune_of("CDe.", 6)
  expect plan(floor, tune).reasons() == [none, none, some(Reason.too_late)]

  expect plan(floor_of(plain_plan), tune).show.clunk_count() == 0
  expect plan(floor_of(lone_robot.replace("EFGABcde", "eFGABcdE")), tune).show.clunk_count() == 0
  expect plan(floor, tune_of("CDG.", 6)).show.clunk_count() == 1
  expect plan(floor, tune_of("CDG.", 10)).show.clunk_count() == 0
}

test "a shelf behind a crate is walled off" {
  expect plan(floor_after([:stack(17)]), tune_of("GC..", 6)).reasons()
    == [some(Reason.walled_off), none]
}

test "a shelf that cuts the robot off from the hammer isn't taken for a jam" {
  floor = floor_of("DEFGABcdexxxx R.C.Hxxxxxxxx" + "x".repeat(65))
  expect plan(floor, tune_of("C...", 6)).reasons()[0] == :walled_off
}

test "a robot that's parked in the only aisle is a jam" {
  floor = floor_of("CDEFGABcdexxx R.R.Hxxxxxxxx" + "x".repeat(65))
  expect plan(floor, tune_of("C...", 6)).reasons()[0] == :jammed
}

// C's shelf is beside the robot and close to the hammer, but the aisle between them is 24 tiles.
const long_way_round = ".........RC.H .xxxxxxxxxx.x ............x DEFGABcdexxxx" + "x".repeat(39)

test "a long way round a shelf isn't taken for a jam" {
  expect plan(floor_of(long_way_round), tune_of("C...", 6)).reasons()[0] == :too_late
}

test "a robot with time to spare doesn't wait at home until it's too late" {
  tune = tune_of(".D.. .... .... .... ...D C...", 6)
  expect plan(floor_of(long_way_round), tune).show.clunk_count() == 0
}

// Parked robots make the trip longer than it looks, so it matters which side B is taken from.
test "a robot tries the other side of a shelf before a note is given up" {
  floor =
    "x.x..F......x..ex..R...x...x........dR.B..x....xxAH...D.x...x..G.x....cR.Rx...x.ERC.....x.."
  expect plan(floor_of(floor), tune_of("B...", 4)).reasons()[0] is none
}

test "a hammer that was loaded from another room isn't taken for a wall" {
  floor = floor_of("EFGABcdexxxxx xxxxxxxxxxxxx CRHRDxxxxxxxx" + "x".repeat(52))
  expect plan(floor, tune_of("CDE.", 6)).reasons()
    == [none, some(Reason.occupied), some(Reason.walled_off)]
  expect plan(floor, tune_of(".D..", 6)).show.clunk_count() == 0
}

test "nobody moves for a tune of rests" {
  expect plan(floor_of(plain_plan), tune_of("....", 6)).show.tiles_driven() == 0
}

// A show halts at an unsafe order, so this is what finds a planner that would cause a crash.
fn expect_promises_kept(design: Design, policy: Policy) {
  (floor, tune) = (design.floor, design.tune)
  proposal = propose(floor, Distances(floor), tune, policy)
  show = Show(floor, tune, proposal.orders)
  expect proposal.misses.keys() == show.clunks()
  for tick in 0..show.last_tick() {
    orders = proposal.orders.map(list => list.get(tick) else :wait)
    expect show.scenes[tick].after(floor, orders) == show.scenes[tick + 1]
    expect Set.of(show.scenes[tick + 1].chimes).size == 10
  }

  expect show.scenes[show.last_tick()].robots == floor.tiles_with(:dock)
}

test "on any floor, every order is carried out and just the promised notes ring" (
  seed: u32,
  policy: Policy,
  is_swung: Bool,
) {
  set_time_limit(120s)
  expect_promises_kept(with_swing(random_design(seed), is_swung), policy)
}

// G is jammed for bar 2, beat 4. But once the next note's robot has set off, the way is clear, and
// G is brought for bar 3 with time to spare.
test "a note isn't missed if its chime comes early for a later one" (policy: Policy) {
  floor =
    "...eA....R..G.....xx.......xE..c.F.....dR......H....x.....DB.......R...R.....HR.x....CR...."
  expect_promises_kept(design_of("{floor}-dededcdGEGGdBcAG-9"), policy)
}

test "each song has its known clunks at every tempo, from the fastest to the slowest" {
  (piece, counts) = each(
    (Piece.ode, "4 3 1 0 0 0 0 0 0 0"),
    (Piece.twinkle, "19 21 22 20 14 14 12 11 5 2"),
    (Piece.quarters, "3 3 3 3 3 3 3 3 2 1"),
    (Piece.syne, "13 12 10 11 4 3 2 1 1 0"),
    (Piece.canon, "8 7 3 2 0 0 0 0 0 0"),
  )

  song = piece.original()
  plans = List.filled_by(10, i => plan(song.floor, Tune { ..song.tune, pace: 3 + i }))
  expect plans.map(it => "{it.show.clunk_count()}").join(" ") == counts
  expect not plans.any(it => it.reasons().has(Reason.crowded))
}

// The link, every robot's and chime's place at every tick, and the reason for each miss.
fn transcript_of(design: Design) -> Text {
  planned = plan(design.floor, design.tune)
  var text = design.code()
  for scene in planned.show.scenes {
    for tile in scene.robots { text.add(" {tile}") }
    for place in scene.chimes {
      text.add(match place {
        :hung(tile) => " @{tile}"
        :carried(robot) => " #{robot}"
      })
    }
  }

  for note, miss in planned.misses { text.add(" {note.beat} {miss.excuse}") }

  text
}

test "a tune without chords has the link and the show that it had before there were chords" {
  set_time_limit(120s)
  designs = [Piece.ode, Piece.twinkle, Piece.quarters, Piece.syne, Piece.canon].map(
    it => it.original()
  )[..]
    + [Hard.crowded_at_30.design(), Hard.crowded_at_45.design()]
    + List.filled_by(500, seed => random_design(u32(seed)))
  expect codec.hex(sha256.sha256(designs.map(transcript_of).join("\n")))
    == "c4f586747aa80b03537fa21ac468b5b704753b4581b6ce7ecb11903ebdf43641"
}

test "a tune with chords has the link and the show that it had before there was swing" {
  set_time_limit(120s)

  // The one that's left out reaches the limit, and has harmony salvaged.
  seeds = List.filled_by(300, seed => u32(seed)).filter(seed => seed != 80)
  designs = [Piece.jingle.original()][..] + seeds.map(random_chords)
  expect codec.hex(sha256.sha256(designs.map(transcript_of).join("\n")))
    == "92ed1f4f2266adf85a939e2eac374a61786b26249ed501dd0569a6b725972288"
}

fn plan_for(design: Design) -> Plan { plan(design.floor, design.tune) }

fn floor_for(piece: Piece) -> Text { piece.original().floor.letters() }

test "three hammers ring four triads" {
  floor = floor_for(:own).replace(".H.H..", "H.H.H.")
  show = plan_for(design_of("{floor}-(CEG).(CFA).(DGB).(EGc).-6")).show
  expect show.floor.count(:hammer) == 3 and show.tune.note_count() == 12 and show.clunk_count() == 0
}

test "Ode to Joy keeps its melody, and most of its harmony rings too" {
  planned = plan_for(design_of("{floor_for(:ode)}-(CE)E(DF)(EG)(EG)(DF)(CE)DCCD(CE)(CE)DD.-6"))
  clunks = planned.show.clunks()
  expect clunks.size == 2 and not clunks.any(note => planned.show.tune.is_melody(note))
  expect planned.reasons().has(Reason.gave_way)
}

test "a chord's higher notes get the hammers" {
  expect plan_for(design_of("{floor_for(:own)}-(CEGc)...-6")).reasons()
    == [none, none, some(Reason.taken), some(Reason.taken)]
}

test "a hammer that no robot can reach isn't said to be taken" {
  walled = "CDEFGABcdexxx R...........x .H..........x" + "x".repeat(51) + "H"
  expect plan(floor_of(walled), tune_of("(CE)...", 6)).reasons() == [none, some(Reason.gave_way)]
}

test "a drone stays on its hammer under a moving melody" {
  show = plan_for(design_of("{floor_for(:own)}-(CE)(CF)(CG)(CA)(CG)(CF)(CE)(CD)-9")).show
  expect show.clunk_count() == 0
  expect Set.of(show.scenes[24..=87].map(scene => scene.place_of(:c))).size == 1
}

test "on any floor, harmony costs the melody nothing, and hammers are taken just when it's said" (
  seed: u32,
  is_swung: Bool,
) {
  set_time_limit(120s)
  Design { floor, tune } = with_swing(random_chords(seed), is_swung)
  planned = plan(floor, tune)
  lost = plan(floor, with_swing(random_design(seed), is_swung).tune).show.clunks()
  expect planned.misses.keys() == planned.show.clunks() and not planned.reasons().has(Reason.halted)
  for note, miss in planned.misses {
    cues = planned.show.cues[note.beat]
    higher = cues[..cues.find(:clunk(note.pitch)) else panic("it's a clunk")]
    expect not higher.is_empty() or lost.has(note)
    are_all_taken = floor.tiles_with(:hammer)
      .all(tile => higher.any(cue => cue is :ring(_, hammer) and hammer == tile))
    expect miss == :walled_off or (miss == :taken) == are_all_taken
  }
}

// The third hammer is set in a wall between D's room and the one with E′. Once D is on it, the
// robot that has E′ can't clear it.
test "a note that would spoil the last bar gives way, and the harmony between them rings" {
  floor = "CEFGABcdxxxxx R........Hxxx xxxxHxxxxxxxx DRHRexxxxxxxx" + "x".repeat(39)
  tune = tune_of("(DG)" + "(CG)".repeat(62) + "e", 6)
  planned = plan(floor_of(floor), tune)
  expect planned.misses.keys() == [Note { beat: 0, pitch: :d }]
  expect planned.misses.values() == [Reason.gave_way]
}

test "if no harmony can be salvaged, the melody keeps its own plan and the rest is too crowded" {
  Design { floor, tune } = random_chords(11848)
  planned = plan(floor, tune)
  expect planned.show.scenes == plan(floor, tune.melody()).show.scenes
  harmony = planned.show.clunks().filter(note => not tune.is_melody(note))
  expect harmony.any(note => planned.misses.get(note) == :crowded)
  expect harmony.all(note => planned.misses.get(note) is some(:walled_off | :taken | :crowded))
}

test "at most one generated design with chords in forty has a note that's too crowded" {
  set_time_limit(120s)
  designs = List.filled_by(1000, seed => random_chords(u32(seed)))
  expect designs.count(it => plan(it.floor, it.tune).misses.values().has(Reason.crowded)) <= 25
}

test "a hard passage doesn't cost the harmony of the whole tune" {
  set_time_limit(120s)
  (hard, most_clunks) = each((Hard.hard_passage_at_120, 35), (Hard.hard_passage_at_30, 50))
  planned = plan_for(hard.design())
  expect planned.show.melody_clunk_count() == 1
  expect planned.show.clunk_count() <= most_clunks
  expect not planned.misses.any((note, miss) => note.beat < 8 and miss == :crowded)
}

test "some harmony rings, though nearly any of it would cost the melody its last note" {
  set_time_limit(120s)
  show = plan_for(Hard.fragile_last_note.design()).show
  expect show.melody_clunk_count() == 0
  expect show.clunk_count() < 41
}

// With no harmony booked, there are 26 clunks.
test "harmony is kept that had been fitted in and taken back when the steps ran out" {
  set_time_limit(120s)
  expect plan_for(Hard.long_way_back.design()).show.clunk_count() <= 17
}

// Seeds, and their clunks from when the planner kept nothing at its limit. These are all below
// 20,000 whose steps run out altogether, and all the others below 2,000 with crowded harmony.
const run_out: List<(u32, Int)> = [
  (319, 77), (1920, 67), (2348, 30), (3662, 50), (4995, 53), (5974, 39), (6414, 50), (7745, 50),
  (8941, 22), (9639, 62), (10220, 48), (11848, 70), (15378, 53), (17599, 97), (17793, 52),
  (18875, 35),
]

const run_short: List<(u32, Int)> = [
  (12, 49), (21, 108), (80, 30), (102, 25), (158, 41), (332, 73), (412, 23), (428, 1), (634, 29),
  (651, 46), (685, 30), (780, 33), (827, 53), (964, 57), (970, 12), (973, 74), (1179, 8),
  (1263, 97), (1312, 26), (1379, 43), (1579, 33), (1633, 43), (1770, 44), (1851, 68),
]

test "no design gains a clunk by keeping its harmony at the limit, and many lose some" {
  set_time_limit(120s)
  (designs, least_mended) = each((run_out, 10), (run_short, 5))
  var mended = 0
  for (seed, before) in designs {
    Design { floor, tune } = random_chords(seed)
    planned = plan(floor, tune)
    expect planned.misses.keys() == planned.show.clunks()
      and not planned.reasons().has(Reason.halted)
    expect planned.show.clunk_count() <= before
    if planned.show.clunk_count() < before { mended += 1 }
  }

  expect mended >= least_mended
}

test "each hard design has its known clunks, and so many of them are too crowded" {
  set_time_limit(120s)
  (hard, is_swung, clunks, crowded) = each(
    (Hard.hard_passage_at_120, false, 24, 14),
    (Hard.hard_passage_at_30, false, 43, 20),
    (Hard.fragile_last_note, false, 40, 40),
    (Hard.hard_passage_at_120, true, 28, 23),
    (Hard.hard_passage_at_30, true, 51, 20),
    (Hard.fragile_last_note, true, 40, 40),
  )

  Design { floor, tune } = with_swing(hard.design(), is_swung)
  planned = plan(floor, tune)
  expect planned.show.clunk_count() == clunks
  expect planned.misses.count((_, miss) => miss == :crowded) == crowded
}

test "tunes whose harmony is salvaged keep their links, shows and reasons" {
  set_time_limit(120s)
  straight = [Hard.hard_passage_at_120, Hard.hard_passage_at_30, Hard.fragile_last_note][..].map(
    it => it.design()
  )
  designs = straight + straight.map(it => with_swing(it, true)) + [random_chords(80)]
  expect codec.hex(sha256.sha256(designs.map(transcript_of).join("\n")))
    == "7e9e613ce0c2fb6b2cd1e9940d8fbd3ce88745b820022a02e926a18479cd0805"
}

test "a wall is the reason, even when higher notes have every hammer" {
  floor =
    "xxCx.......xxx.x.D.E.F...xR........G..R.....H.H.....R..A.....e..Rx...B.c.d...xxx.........xx"
  expect plan_for(design_of("{floor}-(CDEG)...-6")).reasons()
    == [none, none, some(Reason.taken), some(Reason.walled_off)]
}
