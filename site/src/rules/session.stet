// The design that's open, and how far its show has got. They're one value so that a claim can tie
// them together, whatever the page's handlers do and in whatever order.
import ./design { Design }
import ./gesture { Gesture }
import ./tile { Tile }

pub type Session {
  pub readonly settled: Design,
  pub readonly pending: Gesture? = none,
  pub readonly is_playing: Bool = false,
  // Whole ticks from the start of the lead-in, and the share of the next one that has gone by.
  pub readonly tick: Int = 0,
  pub readonly share: F64 = 0.0,
}
  // The design can't change under a show that's playing or paused partway. Any change stops and
  // rewinds it, since robots would have to jump to join a new plan.
  claim every method { @design() == old @design() or is_rewound(self) }
  // Nothing is being dragged while a show is under way.
  claim @pending is none or is_rewound(self)

spec fn is_rewound(session: Session) -> Bool {
  not session.is_playing and session.tick == 0 and session.share == 0.0
}

pub fn Session.new(take design: Design) -> Session { Session { settled: design } }

// This includes a gesture that's under way, so the clunks come and go as something is dragged.
pub fn Session.design(self) -> Design {
  var design = @settled
  if @pending is some(begun) { begun.apply(edit design.floor) }
  design
}

pub fn Session.adopt(edit self, take design: Design) {
  claim @design() == design

  @rewind()
  @pending = none
  @settled = design
}

pub fn Session.begin_gesture(edit self, tile: Tile) {
  // Otherwise the gesture that's under way would be lost.
  require @pending is none

  @rewind()
  @pending = Gesture.begin(@settled.floor, tile)
}

pub fn Session.continue_gesture(edit self, tile: Tile) {
  if edit @pending is some(begun) { begun.reach(tile) }
}

pub fn Session.abandon_gesture(edit self) { @pending = none }

pub fn Session.rewind(edit self) {
  @is_playing = false
  @tick = 0
  @share = 0.0
}

pub fn Session.set_playing(edit self, is_playing: Bool) {
  require @pending is none

  @is_playing = is_playing
}

pub fn Session.seek(edit self, tick: Int) {
  require @pending is none
  claim @tick == tick

  @tick = tick
  @share = 0.0
}

// Lets a frame's time go by, and returns the tick that it began, if any.
pub fn Session.advance(edit self, ticks: F64) -> Int? {
  // However long the frame took, no tick is passed over, and none begins twice.
  claim if result is some(begun) { begun == @tick == old @tick + 1 } else { @tick == old @tick }

  if not @is_playing { return none }
  @share += min(ticks, 1.0)
  if @share < 1.0 { return none }
  @share -= 1.0
  @tick += 1
  @tick
}
