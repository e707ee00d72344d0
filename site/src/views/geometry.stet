// Where tiles are in the picture of the warehouse.
import ../rules/tile { Tile, column_of, columns, row_of, rows, tile_at }

pub const tile_size = 60.0
pub const wall = 16.0
pub const width = F64(columns) * tile_size + 2.0 * wall
pub const height = F64(rows) * tile_size + 2.0 * wall

pub data Point { x: F64 = 0.0, y: F64 = 0.0 }

pub fn center_of(tile: Tile) -> Point {
  Point {
    x: wall + (F64(column_of(tile)) + 0.5) * tile_size,
    y: wall + (F64(row_of(tile)) + 0.5) * tile_size,
  }
}

pub fn Point.tile(self) -> Tile? {
  column = try ((@x - wall) / tile_size).floor().to_int()
  row = try ((@y - wall) / tile_size).floor().to_int()
  tile_at(column, row)
}

pub fn Point.transform(self) -> Text { "translate({@x.to_fixed(1)} {@y.to_fixed(1)})" }

pub fn Point.toward(self, other: Point, share: F64) -> Point {
  Point { x: @x + (other.x - @x) * share, y: @y + (other.y - @y) * share }
}

pub fn Point.raised(self, lift: F64) -> Point { Point { x: @x, y: @y - lift } }
