// Times a short piece of work, without counting time for which the page was hidden.
import tab

// When the page last came to the front.
var shown_at = Clock.monotonic()

task note_showing {
  run while tab.visible

  @shown_at = Clock.monotonic()
}

pub type Stopwatch { began: MonotonicTime }

pub fn Stopwatch.start() -> Stopwatch { Stopwatch { began: Clock.monotonic() } }

// A browser may freeze the page while it's hidden, so even a short sleep can span a whole absence.
// If the page has come back since the start, this counts from then.
pub fn Stopwatch.elapsed(self) -> Duration { Clock.monotonic() - max(@began, stopwatch.shown_at) }
