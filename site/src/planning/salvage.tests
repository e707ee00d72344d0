// What becomes of the harmony when the steps for it run short.
import ../rules/design { Design }
import ../rules/samples { random_chords }
import ./hard_designs { Hard }
import ./helpers { expect_clunks_explained, plan_for }
import ./planner { plan }
import ./reasons { Reason }

// Seeds, and their clunks from when the planner kept nothing at its limit. These are all below
// 20,000 whose steps run out altogether, and all the others below 2,000 with crowded harmony.
const run_out: List<(u32, Int)> = [
  (319, 77), (1920, 67), (2348, 30), (3662, 50), (4995, 53), (5974, 39), (6414, 50), (7745, 50),
  (8941, 22), (9639, 62), (10220, 48), (11848, 70), (15378, 53), (17599, 97), (17793, 52),
  (18875, 35),
]

const run_short: List<(u32, Int)> = [
  (12, 49), (21, 108), (80, 30), (102, 25), (158, 41), (332, 73), (412, 23), (428, 1), (634, 29),
  (651, 46), (685, 30), (780, 33), (827, 53), (964, 57), (970, 12), (973, 74), (1179, 8),
  (1263, 97), (1312, 26), (1379, 43), (1579, 33), (1633, 43), (1770, 44), (1851, 68),
]

test "at most one generated design with chords in forty has a note that's too crowded" {
  set_time_limit(120s)
  designs = List.filled_by(1000, seed => random_chords(u32(seed)))
  expect designs.count(it => plan(it.floor, it.tune).misses.values().has(Reason.crowded)) <= 25
}

test "a hard passage doesn't cost the harmony of the whole tune" {
  set_time_limit(120s)
  (hard, most_clunks) = each((Hard.hard_passage_at_120, 35), (Hard.hard_passage_at_30, 50))
  planned = plan_for(hard.design())
  expect planned.show.melody_clunk_count() == 1
  expect planned.show.clunk_count() <= most_clunks
  expect not planned.misses.any((note, miss) => note.beat < 8 and miss == :crowded)
}

test "some harmony rings, though nearly any of it would cost the melody its last note" {
  set_time_limit(120s)
  show = plan_for(Hard.fragile_last_note.design()).show
  expect show.melody_clunk_count() == 0
  expect show.clunk_count() < 41
}

// With no harmony booked, there are 26 clunks.
test "harmony is kept that had been fitted in and taken back when the steps ran out" {
  set_time_limit(120s)
  expect plan_for(Hard.long_way_back.design()).show.clunk_count() <= 17
}

test "if no harmony can be salvaged, the melody keeps its own plan and the rest is too crowded" {
  Design { floor, tune } = random_chords(11848)
  planned = plan(floor, tune)
  expect planned.show.scenes == plan(floor, tune.melody()).show.scenes
  harmony = planned.show.clunks().filter(note => not tune.is_melody(note))
  expect harmony.any(note => planned.misses.get(note) == :crowded)
  expect harmony.all(note => planned.misses.get(note) is some(:walled_off | :taken | :crowded))
}

test "no design gains a clunk by keeping its harmony at the limit, and many lose some" {
  set_time_limit(120s)
  (designs, least_mended) = each((run_out, 10), (run_short, 5))
  var mended = 0
  for (seed, before) in designs {
    Design { floor, tune } = random_chords(seed)
    planned = plan(floor, tune)
    expect_clunks_explained(planned)
    expect planned.show.clunk_count() <= before
    if planned.show.clunk_count() < before { mended += 1 }
  }

  expect mended >= least_mended
}
