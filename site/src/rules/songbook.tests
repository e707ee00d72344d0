import ../planning/planner { plan }
import ./tile { Tile }

fn rearranged(piece: Piece, swaps: [(Tile, Tile)]) -> Design {
  var design = piece.original()
  for (a, b) in swaps { design.floor.swap(a, b) }
  design
}

fn masters(piece: Piece, design: Design) -> Bool {
  piece.is_mastered_by(plan(design.floor, design.tune).show)
}

test "no piece is mastered to begin with" (piece: Piece) {
  expect not masters(piece, piece.original())
}

test "every challenge can be met" {
  expect masters(:ode, rearranged(:ode, [(2, 9)]))
  expect masters(:twinkle, rearranged(:twinkle, [(54, 36), (78, 26)]))
  expect masters(:quarters, rearranged(:quarters, [(72, 78), (12, 83), (0, 70)]))
  expect masters(:syne, rearranged(:syne, [(26, 22), (58, 74), (52, 43), (12, 2)]))
  expect masters(:canon, rearranged(:canon, [(38, 15), (64, 21), (81, 18), (9, 73), (21, 70)]))
}

test "a slower tempo, more equipment or an easier tune doesn't count" {
  var design = rearranged(:ode, [(2, 9)])
  match each(0..4) {
    0 => design.tune.pace = 12
    1 => design.floor.add(:robot)
    2 => design.floor.add(:hammer)
    else => design.tune.notes[0] = none
  }

  expect plan(design.floor, design.tune).show.clunk_count() == 0
  expect not masters(:ode, design)
}
