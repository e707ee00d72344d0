// Tries out remedies in the background, since planning them all at once would hold up the page.
import tab
import ../planning/advice { Advice, Remedy, moves_to_try, remedy_groups, try_out }
import ../rules/design { Design }
import ./playback
import ./stopwatch { Stopwatch }
import ./workshop

// No more remedies are tried after this long, so that a hint comes within ten seconds. Time for
// which the show plays or the page is hidden doesn't count.
const patience = 8s

// Advice is shown only for the design that it was worked out for.
var advised: Design? = none
var found = List<Advice>()
pub live offers = if @advised == workshop.design { @found } else { [] }

task find_offers {
  run while workshop.pending is none
  restart on workshop.design

  await sleep(200ms)
  design = workshop.design
  var helpful = List<Advice>()
  for group in remedy_groups(design) {
    if await best_of(group) is some(best) { helpful.push(best) }
  }

  @advised = design
  @found = helpful
}

pub type Hint = unasked | looking | found(Advice) | stumped

var hinted: Design? = none
var latest_hint = Hint.unasked
pub live hint = if @hinted == workshop.design { @latest_hint } else { Hint.unasked }

pub fn ask_for_hint() {
  @hinted = workshop.design
  @latest_hint = :looking
}

task find_hint {
  run while @hint == :looking

  best = await best_of(moves_to_try(workshop.design))
  @latest_hint = if best is some(move) { :found(move) } else { :stumped }
}

// The first of the remedies that leave the fewest clunks, if that's fewer than there are now. None
// counts that would leave more of the melody missed.
fn best_of(remedies: [Remedy]) -> Advice? {
  // Planning one can take longer than a beat, and no frame is drawn or note sounded meanwhile.
  claim before try_remedy(_) { not playback.is_playing }

  spec now = (old workshop.plan).show
  claim if result is some(offer) {
    offer.clunks_left < now.clunk_count() and offer.melody_clunks_left <= now.melody_clunk_count()
  }

  melody_clunks = workshop.plan.show.melody_clunk_count()
  var best: Advice? = none
  var fewest = workshop.plan.show.clunk_count()
  var time_left = patience
  for remedy in remedies {
    invariant fewest <= now.clunk_count()
    invariant if best is some(offer) {
      offer.clunks_left == fewest < now.clunk_count() and offer.melody_clunks_left <= melody_clunks
    }

    if fewest == 0 or time_left <= 0s { break }
    (tried, took) = await try_when_idle(remedy)
    time_left -= took
    if tried.clunks_left < fewest and tried.melody_clunks_left <= melody_clunks {
      fewest = tried.clunks_left
      best = tried
    }
  }

  best
}

// Lets the page catch up, and tries a remedy once it's in front with the show stopped. Also returns
// how long that took, apart from waiting for those two.
fn try_when_idle(remedy: Remedy) -> (Advice, Duration) {
  var stopwatch = Stopwatch.start()
  await sleep(1ms)

  // The prover doesn't learn from `await until`, so the loop tests it again.
  while playback.is_playing or not tab.visible {
    await until tab.visible and not playback.is_playing
    stopwatch = Stopwatch.start()
  }

  tried = try_remedy(remedy)
  (tried, stopwatch.elapsed())
}

fn try_remedy(remedy: Remedy) -> Advice { try_out(workshop.design, remedy) }
