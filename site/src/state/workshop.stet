// The design that's being worked on, and the plan that follows from it.
import ../planning/planner
import ../rules/design { Design }
import ../rules/songbook { Piece }
import ./playback

pub var design = Piece.ode.original()

// The plan is derived, so it can never be older than the design.
pub live plan = planner.plan(@design.floor, @design.tune)

pub fn change(make_change: fn(edit Design)) {
  var next = @design
  make_change(edit next)
  if next == @design { return }
  adopt(next)
}

// A new plan starts from the top, since robots would have to jump to join it partway.
fn adopt(take next: Design) {
  playback.rewind()
  @design = next
}
