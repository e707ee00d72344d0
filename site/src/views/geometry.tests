import ../rules/tile { all_tiles, neighbors }

test "tiles are drawn side by side just when they're neighbors, and never overlap" {
  for a in all_tiles {
    for b in all_tiles {
      gap = (center_of(a).x - center_of(b).x).hypot(center_of(a).y - center_of(b).y)
      expect neighbors[a].has(b) == (gap == 60.0)
      expect a == b or gap >= 60.0
    }
  }
}

test "the pointer finds each tile where it's drawn" {
  expect all_tiles.all(it => center_of(it).tile() == it)
}
