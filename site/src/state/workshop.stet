// The design that's being worked on, and the plan that follows from it.
import ../planning/planner
import ../rules/design { Design }
import ../rules/gesture { Gesture }
import ../rules/songbook { Piece }
import ../rules/stays { stays_in }
import ../rules/tile { Tile }
import ./playback

var settled = Piece.ode.original()
pub var pending: Gesture? = none

// This includes a gesture that's under way, so the clunks come and go as something is dragged.
pub live design = with_gesture(@settled, @pending)

// The plan is derived, so it can never be older than the design.
pub live plan = planner.plan(@design.floor, @design.tune)
pub live stays = stays_in(@plan.show)

fn with_gesture(take design: Design, pending: Gesture?) -> Design {
  if pending is some(begun) { begun.apply(edit design.floor) }
  design
}

pub fn change(make_change: fn(edit Design)) {
  var next = @design
  make_change(edit next)
  adopt(next)
}

pub fn begin_gesture(tile: Tile) {
  playback.rewind()
  @pending = Gesture.begin(@settled.floor, tile)
}

pub fn continue_gesture(tile: Tile) {
  if edit @pending is some(begun) { begun.reach(tile) }
}

pub fn finish_gesture() {
  if @pending is not none {
    change(_ => {})
  }
}

pub fn abandon_gesture() { @pending = none }

// A new plan starts from the top, since robots would have to jump to join it partway.
fn adopt(take next: Design) {
  playback.rewind()
  @pending = none
  @settled = next
}
