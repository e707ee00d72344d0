// Goes through a tune in order, and books a robot and a hammer for each chime that isn't in place.
import ../rules/floor { Floor }
import ../rules/pitch { Pitch, pitch_count }
import ../rules/scene { Order }
import ../rules/tile { Tile }
import ../rules/tune { Note, Tune }
import ./distances { Distances, unreachable }
import ./effort { Effort, OutOfSteps, melody_steps }
import ./policy { Policy }
import ./reasons { Miss }
import ./route { Route }
import ./scouting { can_make }
import ./steering { Stop, Trip, steer }

// A robot with time to spare sets off this many ticks early, in case of traffic.
const head_start = 6

// How the search for a note went at the time, though a later booking may mend a miss.
pub data Attempt {
  miss: Miss?,
  steps: Int,
  // The number of the hammer that has the note's chime. Salvaging steers the melody back to it.
  hammer: Int?,
}

// `attempts` is kept only for a melody, which its harmony is then planned around.
pub data Proposal {
  orders: List<List<Order>>,
  misses: Map<Note, Miss>,
  attempts: Map<Note, Attempt> = Map(),
}

// What a hammer holds after all that's been booked, and the tick from which that may be taken off.
type Hammer { tile: Tile, chime: Pitch? = none, free_at: Int = 0 }

// A chime that a robot has taken off a hammer, and is booked to put back on its shelf.
type Leftover { pitch: Pitch, taken_at: Int }

type Robot { free_at: Int = 0, leftover: Leftover? = none }

// One way to deliver a chime, and when it would be in place if there were no traffic.
type Bid { trip: Trip, arrival: Int, tiles: Int }

pub type Bookings {
  floor: read Floor,
  distances: read Distances,
  hammers: List<Hammer>,
  robots: List<Robot>,
  routes: List<Route>,
  // For each pitch, the tick from which its chime is back on its shelf.
  shelved_at: List<Int>,
  pub misses: Map<Note, Miss> = Map(),
  // What's left for the note that's being booked.
  effort: Effort = Effort(0),
}

pub fn propose(floor: Floor, distances: Distances, tune: Tune, policy: Policy) -> Proposal {
  notes = tune.in_order()
  var bookings = Bookings(floor, distances), attempts = Map<Note, Attempt>(), spent = 0
  for at, note in notes {
    choices = bookings.choices(policy, notes[at + 1..])
    attempt = bookings.provide(tune, note, choices, melody_steps(note.beat) - spent)
    spent += attempt.steps
    attempts[note] = attempt
  }

  Proposal { orders: bookings.orders(), misses: bookings.misses, attempts }
}

pub fn Bookings.new(floor: Floor, distances: Distances) -> Bookings {
  docks = floor.tiles_with(:dock)
  Bookings {
    floor,
    distances,
    hammers: floor.tiles_with(:hammer).map(tile => Hammer { tile }),
    robots: docks.map(_ => Robot {}),
    routes: docks.map(dock => Route(dock)),
    shelved_at: List.filled(pitch_count, 0),
  }
}

pub fn Bookings.orders(self) -> List<List<Order>> { @routes.map(route => route.orders) }

pub fn Bookings.proposal(self) -> Proposal { Proposal { orders: @orders(), misses: @misses } }

pub fn Bookings.is_up(self, pitch: Pitch) -> Bool { @hammer_with(pitch) is not none }

fn Bookings.hammer_with(self, pitch: Pitch) -> Int? {
  @hammers.find_where(hammer => hammer.chime == pitch)
}

pub fn Bookings.choices(self, policy: Policy, ahead: [Note]) -> List<Int> {
  policy.choices(ahead, @hammers.map(hammer => hammer.chime))
}

// Sees that the note's chime is at a hammer, trying them in the order given, or says what stops it.
pub fn Bookings.provide(edit self, tune: Tune, note: Note, choices: [Int], steps: Int) -> Attempt {
  @effort = Effort(steps)
  miss = @search_for(tune, note, choices) catch OutOfSteps(_) { Miss.out_of_steps }
  if miss is some(missed) { @misses[note] = missed }
  Attempt { miss, steps: steps - @effort.steps_left, hammer: @hammer_with(note.pitch) }
}

// If this runs out of steps it has booked nothing, and can't tell what else would have stopped it.
fn Bookings.search_for(edit self, tune: Tune, note: Note, choices: [Int]) -> Miss? {
  (pitch, due) = (note.pitch, tune.tick_of(note.beat))
  if @hammer_with(pitch) is some(hammer) {
    @hammers[hammer].hold(pitch, due)
    return none
  }

  var failed = List<(Int, Trip)>()
  for hammer in choices {
    for bid in @bids(pitch, @hammers[hammer], due) {
      if bid.arrival > due { break }
      if @deliver(tune, pitch, due, hammer, bid.trip) { return none }
      failed.push((hammer, bid.trip))
    }
  }

  // Before the note is given up, a robot that was to wait at home tries setting off at once.
  for edit (hammer, trip) in failed {
    free_at = @robots[trip.robot].free_at
    if trip.start <= free_at { continue }
    trip.start = free_at
    if @deliver(tune, pitch, due, hammer, trip) { return none }
  }

  @diagnose(tune, note, failed.map(((_, trip)) => trip))
}

// Books the trip, or returns false if there's no way to make it in time.
fn Bookings.deliver(
  edit self,
  tune: Tune,
  pitch: Pitch,
  due: Int,
  hammer: Int,
  trip: Trip,
) -> Bool {
  if not can_make(@floor, @routes, trip, edit @effort) { return false }
  route = steer(@floor, @distances, @routes, trip, edit @effort) else panic("scouting found a way")
  hung_at = @book(trip.robot, route, pitch, @hammers[hammer].chime)
  @hammers[hammer].hold(pitch, due)
  @cancel_misses(tune, pitch, hung_at)
  true
}

// What stops a chime from being delivered, given the trips that looked quick enough and still
// failed.
fn Bookings.diagnose(edit self, tune: Tune, note: Note, failed: [Trip]) -> Miss {
  shelf = @floor.shelf_of(note.pitch)
  reached = @hammers.filter(hammer => @has_robot_for([shelf, hammer.tile]))

  // A hammer may be ringing a higher note of this chord. One that's set in a wall may hold a chime
  // whose shelf is in the other room.
  can_clear = reached.any(hammer => {
    hammer.free_at <= tune.tick_of(note.beat)
      and @has_robot_for([shelf, hammer.tile, @floor.shelf_of(hammer.chime else note.pitch)])
  })

  if not can_clear {
    melody = tune.notes[note.beat].melody()
    return if reached.any(hammer => hammer.chime == melody) {
      :melody_on_hammer
    } else {
      :no_hammer
    }
  }

  // A bid leaves out the way round a shelf, so a trip can fail with nobody in its way.
  if failed.any(trip => @could_make_alone(trip)) { :traffic } else { :no_time }
}

fn Bookings.has_robot_for(self, tiles: [Tile]) -> Bool {
  @routes.any(route => @distances.can_reach(route.dock(), tiles))
}

fn Bookings.could_make_alone(edit self, trip: Trip) -> Bool {
  can_make(@floor, @routes[trip.robot..=trip.robot], Trip { ..trip, robot: 0 }, edit @effort)
}

// A later booking can clear a jam, so a chime may come in time for a note that was given up.
fn Bookings.cancel_misses(edit self, tune: Tune, pitch: Pitch, hung_at: Int) {
  @misses.retain((note, _) => note.pitch != pitch or tune.tick_of(note.beat) < hung_at)
}

// A chime is left to ring for a tick after it's struck.
fn Hammer.hold(edit self, pitch: Pitch, struck_at: Int) {
  @chime = pitch
  @free_at = struck_at + 1
}

// A bid from each robot, with the best first.
fn Bookings.bids(self, pitch: Pitch, hammer: Hammer, due: Int) -> List<Bid> {
  trips = List.filled_by(@robots.size, robot => @trip_for(robot, pitch, hammer, due))
  trips.map(trip => @estimate(trip, hammer.tile)).sorted_by(bid => (bid.arrival, bid.tiles))
}

// The robot fetches the chime, trades it for the one on the hammer, and shelves that one.
fn Bookings.trip_for(self, robot: Int, pitch: Pitch, hammer: Hammer, due: Int) -> Trip {
  var stops: List<Stop> = [Stop { tile: hammer.tile, opens: hammer.free_at, closes: due }]
  if hammer.chime is some(replaced) { stops.push(Stop { tile: @floor.shelf_of(replaced) }) }

  // A robot that was going to shelve this very chime keeps it instead.
  if @robots[robot].leftover is some(leftover) and leftover.pitch == pitch {
    return Trip { robot, start: leftover.taken_at, stops }
  }

  shelf = @floor.shelf_of(pitch)
  stops.insert(0, Stop { tile: shelf, opens: @shelved_at[Int(pitch)] })

  // If there's time to go home first, it waits there, where it's out of the way.
  route = @routes[robot]
  travel = @distances.between(route.dock(), shelf) + @distances.between(shelf, hammer.tile)
  leave_at = hammer.free_at - travel - head_start
  Trip {
    robot,
    start: if leave_at >= route.end() { leave_at } else { @robots[robot].free_at },
    stops,
  }
}

fn Bookings.estimate(self, take trip: Trip, hammer: Tile) -> Bid {
  // A shelf that's set in a wall is close to both rooms, but a robot can't drive through it.
  dock = @routes[trip.robot].dock()
  if trip.stops.any(stop => @distances.between(dock, stop.tile) == unreachable) {
    return Bid { trip, arrival: unreachable, tiles: unreachable }
  }

  var tile = @routes[trip.robot].tile_at(trip.start), arrival = trip.start, tiles = 0
  for stop in trip.stops {
    leg = @distances.between(tile, stop.tile)
    arrival = max(arrival + leg, stop.opens) + 1
    tiles += leg
    tile = stop.tile
    if tile == hammer { break }
  }

  Bid { trip, arrival, tiles }
}

// Gives a robot its new route, on which it hangs `delivered` in place of `replaced`. Returns the
// tick from which it hangs there.
fn Bookings.book(
  edit self,
  robot: Int,
  take route: Route,
  delivered: Pitch,
  replaced: Pitch?,
) -> Int {
  // This route may count on another robot's shelving the chime, so that one can't now keep it.
  for edit other in @robots {
    if other.leftover?.pitch == delivered { other.leftover = none }
  }

  done = route.exchange_ends().reversed()
  @robots[robot] = Robot { free_at: done[0] }
  if replaced is some(pitch) {
    @robots[robot].leftover = Leftover { pitch, taken_at: done[1] }
    @shelved_at[Int(pitch)] = done[0]
  }

  @routes[robot] = route
  if replaced is none { done[0] } else { done[1] }
}
