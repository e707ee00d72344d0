import ./songbook { Piece }

fn playing() -> Session {
  var session = Session(Piece.ode.original())
  session.set_playing(true)
  session
}

test "frames add up to ticks, but only while the show plays" {
  var session = playing()
  expect session.advance(0.75) is none
  expect session.advance(0.75) == 1
  session.set_playing(false)
  expect session.advance(0.75) is none
  expect (session.tick, session.share) == (1, 0.5)
}

// Ten tenths come to just under 1 in floats, and adding 1 to that rounds up to 2.
test "a long frame just before a tick doesn't pass over it" {
  var session = playing()
  for _ in 0..10 { expect session.advance(0.1) is none }
  expect session.advance(360.0) == 1
}
