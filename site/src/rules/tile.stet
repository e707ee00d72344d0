// The warehouse's grid.

pub const columns = 13
pub const rows = 7
pub const tile_count = columns * rows

// Tiles are numbered in reading order.
pub type Tile = Int where 0 <= it < tile_count

pub fn column_of(tile: Tile) -> Int { tile % columns }
pub fn row_of(tile: Tile) -> Int { tile / columns }

pub fn tile_at(column: Int, row: Int) -> Tile? {
  if 0 <= column < columns and 0 <= row < rows { row * columns + column } else { none }
}

// The number of steps between two tiles, if nothing is in the way.
pub fn distance(a: Tile, b: Tile) -> Int {
  (column_of(a) - column_of(b)).abs() + (row_of(a) - row_of(b)).abs()
}

// What the claims mean by neighbors: one tile is above the other, or comes just before it in a row
// of 13. It's stated apart from the code, so that a slip can't change both.
pub spec fn share_an_edge(a: Tile, b: Tile) -> Bool {
  (first, second) = (min(a, b), max(a, b))
  second == first + 13 or (second == first + 1 and second % 13 != 0)
}

pub fn are_adjacent(a: Tile, b: Tile) -> Bool {
  claim result == share_an_edge(a, b)

  distance(a, b) == 1
}

pub const all_tiles: List<Tile> = List.filled_by(tile_count, tile => Tile(tile))

pub const neighbors: List<List<Tile>> =
  all_tiles.map(a => all_tiles.filter(b => are_adjacent(a, b)))

expect neighbors[0] == [1, 13] and neighbors[14] == [1, 13, 15, 27]

// The end of one row isn't next to the start of the next.
expect neighbors[12] == [11, 25] and tile_at(13, 0) is none
