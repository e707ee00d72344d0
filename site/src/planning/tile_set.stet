import ../rules/tile { Tile, column_of, row_of, rows }

// Each row has a bit for each of its tiles, so that a whole row can be moved at once.
pub type TileSet { bits: List<u16> }

pub fn TileSet.new(tiles: [Tile]) -> TileSet {
  var set = TileSet { bits: List.filled(rows, u16(0)) }
  for tile in tiles { set.add(tile) }
  set
}

pub fn TileSet.has(self, tile: Tile) -> Bool { (@bits[row_of(tile)] & bit_of(tile)) != 0 }

pub fn TileSet.is_empty(self) -> Bool { @bits.all(row => row == 0) }

pub fn TileSet.add(edit self, tile: Tile) { @bits[row_of(tile)] |= bit_of(tile) }

pub fn TileSet.remove(edit self, tile: Tile) { @bits[row_of(tile)] &= ~bit_of(tile) }

pub fn TileSet.clear(edit self) { @bits.fill(0) }

// Makes this the tiles of `aisles` that are in `from`, or next to one that is.
pub fn TileSet.spread(edit self, from: TileSet, aisles: TileSet) {
  for row, here in from.bits {
    above = if row > 0 { from.bits[row - 1] } else { 0 }
    below = if row + 1 < rows { from.bits[row + 1] } else { 0 }
    @bits[row] = (here | (here << 1) | (here >> 1) | above | below) & aisles.bits[row]
  }
}

fn bit_of(tile: Tile) -> u16 { u16(1) << column_of(tile) }
