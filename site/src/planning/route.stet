import ../rules/scene { Order }
import ../rules/tile { Tile }

// One robot's orders, and the tile that it's on at each tick. It stays on the last one for ever.
pub type Route { pub readonly orders: List<Order>, tiles: List<Tile> }
  claim @tiles.size == @orders.size + 1

pub fn Route.new(dock: Tile) -> Route { Route { orders: [], tiles: [dock] } }

pub fn Route.dock(self) -> Tile { @tiles[0] }

// The tick at which the orders run out.
pub fn Route.end(self) -> Int { @orders.size }

pub fn Route.tile_at(self, tick: Int) -> Tile { @tiles[min(tick, @orders.size)] }

pub fn Route.push(edit self, order: Order) {
  tile = if order is :drive(next) { next } else { @tile_at(@end()) }
  @tiles.push(tile)
  @orders.push(order)
}

// This route, cut short or padded with waits so that it ends at the tick.
pub fn Route.until(self, tick: Int) -> Route {
  kept = min(tick, @end())
  var route = Route { orders: @orders[..kept], tiles: @tiles[..kept + 1] }
  for _ in kept..tick { route.push(:wait) }
  route
}

// Whether this robot would be hit by another that moved between these tiles, starting at the tick.
pub fn Route.blocks(self, from: Tile, to: Tile, tick: Int) -> Bool {
  next = @tile_at(tick + 1)
  next == to or (next == from and @tile_at(tick) == to)
}

// The first tick, from this one on, at which the robot drives.
pub fn Route.next_drive(self, from: Int) -> Int? {
  for tick in from..@end() {
    if @orders[tick] is :drive(_) { return tick }
  }

  none
}

// The tick at which each exchange is over, in order.
pub fn Route.exchange_ends(self) -> List<Int> {
  var ends = List<Int>()
  for tick, order in @orders {
    if order is :exchange(_) { ends.push(tick + 1) }
  }

  ends
}
