import ../planning/planner { plan }
import ./chord { rest }
import ./samples { chord_after }
import ./tile { Tile }

fn rearranged(piece: Piece, swaps: [(Tile, Tile)]) -> Design {
  var design = piece.original()
  for (a, b) in swaps { design.floor.swap(a, b) }
  design
}

fn masters(piece: Piece, design: Design) -> Bool {
  piece.is_mastered_by(plan(design.floor, design.tune).show)
}

test "no piece is mastered to begin with" (piece: Piece) {
  expect not masters(piece, piece.original())
}

test "every challenge can be met" {
  expect masters(:ode, rearranged(:ode, [(2, 9)]))
  expect masters(:twinkle, rearranged(:twinkle, [(54, 36), (62, 81), (28, 51)]))
  expect masters(:quarters, rearranged(:quarters, [(78, 31), (12, 71), (0, 70)]))
  expect masters(:syne, rearranged(:syne, [(22, 42), (1, 67), (12, 54)]))
  expect masters(:canon, rearranged(:canon, [
    (64, 15), (38, 83), (9, 33), (46, 82), (87, 31), (6, 80),
  ]))
  expect masters(:jingle, rearranged(:jingle, [(38, 57), (52, 37)]))
}

test "a slower tempo, more equipment or an easier tune doesn't count" {
  var design = rearranged(:ode, [(2, 9)])
  match each(0..4) {
    0 => design.tune.pace = 12
    1 => design.floor.add(:robot)
    2 => design.floor.add(:hammer)
    else => design.tune.notes[0] = rest
  }

  expect plan(design.floor, design.tune).show.clunk_count() == 0
  expect not masters(:ode, design)
}

test "added harmony doesn't count, even if it all rings" {
  var design = rearranged(:ode, [(2, 9)])
  design.tune.notes[28] = chord_after([:d, :c])
  expect plan(design.floor, design.tune).show.clunk_count() == 0
  expect not masters(:ode, design)
}

test "nor does a song without its harmony" {
  var design = rearranged(:jingle, [(38, 57), (52, 37)])
  design.tune = design.tune.melody()
  expect plan(design.floor, design.tune).show.clunk_count() == 0
  expect not masters(:jingle, design)
}
