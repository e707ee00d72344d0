// Steers one robot around the others' routes, by a best-first search over tiles and ticks.
import ../rules/floor { Floor }
import ../rules/scene { Order }
import ../rules/tile { Tile, are_adjacent, neighbors, tile_count }
import ./distances { Distances, unreachable }
import ./effort { Effort }
import ./route { Route }

// An exchange at a shelf or a hammer, which may begin at `opens` and has to be over by `closes`.
pub data Stop { tile: Tile, opens: Int = 0, closes: Int = unreachable }

// A robot leaves its present route at the tick `start`, makes its stops, and goes back to its dock.
// Ending there means that it always has somewhere to be that no other robot is counting on.
pub data Trip { robot: Int, start: Int, stops: List<Stop> }

// No other robot crosses this one's dock from this tick on.
pub fn Trip.dock_clear_at(self, routes: [Route]) -> Int {
  dock = routes[@robot].dock()
  var clear_at = 0
  for other, route in routes {
    if other == @robot { continue }
    for tick in @start..route.end() {
      if route.tile_at(tick) == dock { clear_at = max(clear_at, tick + 1) }
    }
  }

  clear_at
}

// A point that the search has reached, by giving `order` at the node numbered `parent`.
type Node {
  tile: Tile,
  tick: Int,
  stops_made: Int = 0,
  tiles_driven: Int = 0,
  order: Order = :wait,
  parent: Int = 0,
}

// The best that could still come of a node, if no other robot got in the way.
type Outlook { node: Int, stops_made: Int, finish: Int, tiles_in_all: Int, ticks_left: Int }

// Returns the robot's whole new route, or none if the trip can't be made in time.
pub fn steer(
  floor: Floor,
  distances: Distances,
  routes: [Route],
  trip: Trip,
  edit effort: Effort,
) -> Route? {
  route = routes[trip.robot]
  var search = Search.new(routes, trip)
  search.offer(distances, trip, Node { tile: route.tile_at(trip.start), tick: trip.start })
  parked = try search.run(floor, distances, routes, trip, edit effort)
  var steered = route.until(trip.start)
  for order in search.orders_to(parked) { steered.push(order) }
  steered
}

fn orders_at(floor: Floor, trip: Trip, node: Node) -> List<Order> {
  var orders: List<Order> = [:wait]
  for next in neighbors[node.tile] {
    if floor.is_drivable(next) { orders.push(:drive(next)) }
  }

  if trip.stops.get(node.stops_made) is some(stop)
      and node.tick >= stop.opens
      and are_adjacent(node.tile, stop.tile) {
    orders.push(:exchange(stop.tile))
  }

  orders
}

fn is_clear(routes: [Route], robot: Int, from: Node, to: Tile) -> Bool {
  for other, route in routes {
    if other != robot and route.blocks(from.tile, to, from.tick) { return false }
  }

  true
}

fn Node.after(self, order: Order, parent: Int) -> Node {
  var child = Node { ..self, tick: @tick + 1, order, parent }
  match order {
    :wait => {}
    :exchange(_) => child.stops_made += 1
    :drive(tile) => {
      child.tile = tile
      child.tiles_driven += 1
    }
  }

  child
}

// The search reconsiders how it made a stop only if it can't go on from there. Otherwise one delay
// late in a trip would have it try every way of spending the time before. Among equally quick trips
// the shortest wins, so that a robot with time to spare stands still.
fn Outlook.is_better(self, other: Outlook) -> Bool {
  if @stops_made != other.stops_made { return @stops_made > other.stops_made }
  if @finish != other.finish { return @finish < other.finish }
  if @tiles_in_all != other.tiles_in_all { return @tiles_in_all < other.tiles_in_all }
  if @ticks_left != other.ticks_left { return @ticks_left < other.ticks_left }
  @node > other.node
}

type Search {
  dock: Tile,
  dock_clear_at: Int,
  // Nothing else changes from this tick on, so later ticks share a key, and the search ends.
  settled_at: Int,
  nodes: List<Node> = [],
  frontier: Heap<Outlook> = Heap(),
  // The earliest tick at which each key has been visited.
  visited: Map<Int, Int> = Map(),
}

fn Search.new(routes: [Route], trip: Trip) -> Search {
  var settled_at = trip.stops.map(stop => stop.opens).max() else 0
  for other, route in routes {
    if other != trip.robot { settled_at = max(settled_at, route.end()) }
  }

  Search { dock: routes[trip.robot].dock(), dock_clear_at: trip.dock_clear_at(routes), settled_at }
}

// Returns the node at which the robot has made its stops and parked.
fn Search.run(
  edit self,
  floor: Floor,
  distances: Distances,
  routes: [Route],
  trip: Trip,
  edit effort: Effort,
) -> Int? {
  while @next() is some(index) {
    effort.take_step()
    node = @nodes[index]
    if node.stops_made == trip.stops.size and @can_park(node) { return index }
    for order in orders_at(floor, trip, node) {
      child = node.after(order, index)
      if is_clear(routes, trip.robot, node, child.tile) { @offer(distances, trip, child) }
    }
  }

  none
}

fn Search.can_park(self, node: Node) -> Bool { node.tile == @dock and node.tick >= @dock_clear_at }

fn Search.key_of(self, node: Node) -> Int {
  (node.stops_made * (@settled_at + 1) + min(node.tick, @settled_at)) * tile_count + node.tile
}

// Getting somewhere sooner than before is worth another visit, since it may be in time for a stop.
fn Search.has_visited(self, node: Node) -> Bool {
  @visited.get(@key_of(node)) is some(tick) and tick <= node.tick
}

// Adds a node to the frontier, unless it's already too late for one of the stops.
fn Search.offer(edit self, distances: Distances, trip: Trip, node: Node) {
  if @has_visited(node) { return }

  var tile = node.tile, tick = node.tick, tiles_left = 0
  for i in node.stops_made..trip.stops.size {
    stop = trip.stops[i]
    leg = distances.between(tile, stop.tile)
    tick = max(tick + leg, stop.opens) + 1
    if tick > stop.closes { return }
    tile = stop.tile
    tiles_left += leg
  }

  home = distances.between(tile, @dock)
  outlook = Outlook {
    node: @nodes.size,
    stops_made: node.stops_made,
    finish: tick + home,
    tiles_in_all: node.tiles_driven + tiles_left + home,
    ticks_left: tiles_left + home + trip.stops.size - node.stops_made,
  }

  @nodes.push(node)
  @frontier.push(outlook, (a, b) => a.is_better(b))
}

// Takes the most promising node that hasn't been visited.
fn Search.next(edit self) -> Int? {
  loop {
    outlook = try @frontier.pop((a, b) => a.is_better(b))
    node = @nodes[outlook.node]
    if not @has_visited(node) {
      @visited[@key_of(node)] = node.tick
      return outlook.node
    }
  }
}

fn Search.orders_to(self, last: Int) -> List<Order> {
  var orders = List<Order>(), index = last
  while index > 0 {
    orders.push(@nodes[index].order)
    index = @nodes[index].parent
  }

  orders.reversed()
}
