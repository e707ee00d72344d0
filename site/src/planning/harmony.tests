import ../rules/design { Design }
import ../rules/pitch { Pitch }
import ../rules/samples { chord_after, random_chords, with_swing }
import ../rules/show { Show }
import ./dispatch { propose }
import ./effort { harmony_steps, plenty, steps_per_note }
import ./helpers { expect_orders_carried_out }
import ./plain_search { is_walled_off }
import ./reasons { explain }

// The planner checks the result against the melody's show. This is what it's given to check.
fn expect_melody_kept(design: Design, policy: Policy, most_steps: Int) {
  Design { floor, tune } = design
  distances = Distances(floor)
  alone = propose(floor, distances, tune.melody(), policy)
  Harmonies { whole, salvaged } = harmonize(floor, distances, tune, policy, alone, most_steps)
  expect_true_to_its_word(design, alone, whole)
  if salvaged is some(proposal) { expect_true_to_its_word(design, alone, proposal) }
}

fn expect_true_to_its_word(design: Design, alone: Proposal, proposal: Proposal) {
  Design { floor, tune } = design
  show = Show(floor, tune, proposal.orders)
  reasons = explain(show, Distances(floor), proposal.misses)
  expect reasons.keys() == show.clunks()
  for note, reason in reasons {
    expect alone.misses.has(note) or not tune.is_melody(note)
    expect reason != :halted
    expect (reason == :walled_off) == is_walled_off(floor, note.pitch)
    expect reason != :gave_way or not tune.is_melody(note)
  }

  expect_orders_carried_out(show, proposal.orders)
}

// The melody is E′ on every beat. Once that's up, no harmony can harm it.
fn under_a_drone(take design: Design) -> Design {
  for edit chord in design.tune.notes {
    chord = chord_after([Pitch.high_e] + chord.pitches.filter(pitch => pitch != :high_e))
  }

  design
}

test "on any floor, the melody is kept, every order is carried out and each clunk has a reason" (
  seed: u32,
  policy: Policy,
  is_swung: Bool,
) {
  set_time_limit(120s)
  expect_melody_kept(with_swing(random_chords(seed), is_swung), policy, harmony_steps)
}

test "that holds wherever the steps run out" (seed: u32, policy: Policy) {
  set_time_limit(120s)
  expect_melody_kept(random_chords(seed), policy, Int(seed % 5000))
}

test "wherever the steps run out, harmless harmony that was booked before then still rings" (
  seed: u32,
  policy: Policy,
) {
  set_time_limit(120s)
  Design { floor, tune } = under_a_drone(random_chords(seed))
  distances = Distances(floor)
  alone = propose(floor, distances, tune.melody(), policy)
  if not alone.misses.is_empty() { return }

  most_steps = Int(seed % 5000)
  Harmonies { whole, salvaged } = harmonize(floor, distances, tune, policy, alone, most_steps)
  show = Show(floor, tune, (salvaged else whole).orders)
  var spent = 0
  for note, attempt in propose(floor, distances, tune, policy).attempts {
    spent += attempt.steps + steps_per_note
    if spent >= most_steps / 3 { break }
    expect attempt.miss is not none or show.rings(note.beat, note.pitch)
  }
}

test "no liberty is given up unless taking them all would lose a melody note" (
  seed: u32,
  policy: Policy,
) {
  set_time_limit(120s)
  Design { floor, tune } = random_chords(seed)
  distances = Distances(floor)
  (alone, greedy) =
    (propose(floor, distances, tune.melody(), policy), propose(floor, distances, tune, policy))
  is_easy = [alone, greedy].all(
    it => it.attempts.all((_, attempt) => attempt.miss != :out_of_steps and attempt.steps < 2500)
  )
  is_harmless = alone.attempts.all((note, attempt) => {
    greedy.attempts.get(note)?.miss is none or alone.misses.has(note)
  })

  if is_easy and is_harmless {
    Harmonies { whole, salvaged } = harmonize(floor, distances, tune, policy, alone, plenty)
    expect whole.orders == greedy.orders and salvaged is none
  }
}

test "a melody note that's missed and later mended is kept, and doesn't cost the harmony before it" {
  design = random_chords(1040)
  expect_melody_kept(design, :keep_soonest, harmony_steps)
  (floor, tune, distances) = (design.floor, design.tune, Distances(design.floor))
  alone = propose(floor, distances, tune.melody(), :keep_soonest)
  expect alone.attempts.any(
    (note, it) => note.beat == 23 and it.miss is not none and not alone.misses.has(note)
  )
  Harmonies { whole, salvaged } =
    harmonize(floor, distances, tune, :keep_soonest, alone, harmony_steps)
  expect salvaged is none
  earlier = tune.in_order().filter(note => note.beat < 23 and not tune.is_melody(note))
  expect earlier.count(note => not whole.misses.has(note)) == 14
}
