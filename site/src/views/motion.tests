import ../planning/planner { plan }
import ../rules/samples { floor_of, plain_plan, tune_of }
import ../rules/songbook { Piece }
import ../rules/tune { Tune }

// The first robot takes C, drives from tile 13 to 14, and hangs it on the hammer at 27.
fn short_show() -> Show {
  Show(floor_of(plain_plan), tune_of("CD..", 6), [[:exchange(0), :drive(14), :exchange(27)], []])
}

test "a chime goes from its shelf, along with its robot, to the hammer" {
  show = short_show()
  expect chime_at(show, :c, 0.0) == Point { x: 46.0, y: 46.0 }
  expect robot_at(show, 0, 1.25) == Point { x: 61.0, y: 106.0 }
  expect chime_at(show, :c, 1.25) == Point { x: 61.0, y: 85.0 }
  expect chime_at(show, :c, each(3.0, 999.0)) == Point { x: 106.0, y: 166.0 }
}

test "only the hammer that has the chime swings, and it lands on the beat" {
  show = short_show()
  expect mallet_angle(strikes_near(show, 24.0), 27) == 0.0
  expect mallet_angle(strikes_near(show, 24.0), 28) == 24.0
  expect mallet_angle(strikes_near(show, 30.0), 27) == 24.0
}

// At the fastest tempo, a swung beat is struck just as the mallet should draw back for the next.
test "a mallet lands on every beat and lifts in between, at any tempo, swung or not" {
  tune = Tune { ..tune_of("CCCC CCCC", each(3..=12)), is_swung: each(false, true) }
  show = plan(floor_of(plain_plan), tune).show
  for beat in 0..8 {
    angles = [-0.5, 0.0, 0.01, 1.0].map(
      age => mallet_angle(strikes_near(show, F64(tune.tick_of(beat)) + age), 27)
    )
    expect angles[0] > 24.0 and angles[1] == 0.0 and angles[2] < 1.0 and angles[3] >= 24.0
  }
}

test "robots aren't drawn touching, even between ticks" (piece: Piece) {
  var design = piece.original()
  for _ in 0..5 { design.floor.add(:robot) }
  show = plan(design.floor, design.tune).show
  for half_ticks in 0..2 * show.last_tick() {
    points = List.filled_by(6, robot => robot_at(show, robot, F64(half_ticks) / 2.0))
    for i, a in points {
      expect points[..i].all(b => (a.x - b.x).hypot(a.y - b.y) > 40.0)
    }
  }
}
