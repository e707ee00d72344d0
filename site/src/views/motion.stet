// Where things are drawn between one scene and the next. Times are in ticks.
import math { pi }
import ../rules/pitch { Pitch }
import ../rules/scene { Place, Scene }
import ../rules/show { Cue, Show }
import ../rules/tile { Tile }
import ./geometry { Point, center_of, tile_size }

pub const carrying_height = 21.0

// A hammer starts its swing this long before a beat, and the effects last this long after it.
const windup = 2.0
pub const fade = 12.0

fn tick_at(show: Show, time: F64) -> Int { time.floor().to_int_clamped(0, show.last_tick()) }

pub fn robot_at(show: Show, robot: Int, time: F64) -> Point {
  from = center_of(show.scenes[tick_at(show, time)].robots[robot])
  to = center_of(show.scenes[tick_at(show, time + 1.0)].robots[robot])
  from.toward(to, time - time.floor())
}

// A robot looks where it's about to go.
pub fn gaze_of(show: Show, robot: Int, time: F64) -> Point {
  (here, ahead) = (robot_at(show, robot, time), robot_at(show, robot, time + 1.0))
  Point { x: (ahead.x - here.x) / tile_size, y: (ahead.y - here.y) / tile_size }
}

pub fn chime_at(show: Show, pitch: Pitch, time: F64) -> Point {
  from = show.scenes[tick_at(show, time)].place_of(pitch)
  to = show.scenes[tick_at(show, time + 1.0)].place_of(pitch)
  if from == to { return point_of(show, from, time) }

  // When two chimes are traded, the one that's being hung hops over the other.
  share = time - time.floor()
  hop = (if to is :hung(_) { 16.0 } else { -6.0 }) * (share * pi).sin()
  point_of(show, from, time).toward(point_of(show, to, time), share).raised(hop)
}

fn point_of(show: Show, place: Place, time: F64) -> Point {
  match place {
    :hung(tile) => center_of(tile)
    :carried(robot) => robot_at(show, robot, time).raised(carrying_height)
  }
}

// A note that's about to be heard, if its age is negative, or that has just been.
pub data Strike { beat: Int, cue: Cue, age: F64 }

pub fn strikes_near(show: Show, time: F64) -> List<Strike> {
  var strikes = List<Strike>()
  for beat, cues in show.cues {
    age = time - F64(show.tune.tick_of(beat))
    if -windup <= age < fade { strikes.append(cues.map(cue => Strike { beat, cue, age })) }
  }

  strikes
}

// A mallet draws back, reaches 0 degrees on the beat, and rebounds to where it rests. After a swung
// beat, it may have to draw back for the next while it's still rebounding.
pub fn mallet_angle(strikes: [Strike], hammer: Tile) -> F64 {
  resting = 24.0
  own = strikes.filter(it => it.cue is :ring(_, tile) and tile == hammer)
  rebound = own.last_where(it => it.age >= 0.0).map(it => min(it.age, 1.0)) else 1.0
  coming = own.first_where(it => it.age < 0.0) else return rebound * resting
  share = 1.0 + coming.age / windup
  rebound * min(resting + 55.0 * share, 400.0 * (1.0 - share))
}

// A chime swings when it's struck, and rattles where it is when it has missed its note.
pub fn sway_of(strikes: [Strike], pitch: Pitch) -> F64 {
  var degrees = 0.0
  for strike in strikes {
    age = max(strike.age, 0.0)
    degrees += match strike.cue {
      :ring(rung, _) if rung == pitch => 22.0 * (age * 2.0).sin() * (-age / 2.5).exp()
      :clunk(missed) if missed == pitch => 12.0 * (age * 9.0).sin() * (-age).exp()
      else => 0.0
    }
  }

  degrees
}
