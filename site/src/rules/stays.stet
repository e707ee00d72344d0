// A show retold from the chimes' side, as the places where each one spends its time.
import ./pitch { Pitch }
import ./scene { Place }
import ./show { Show }
import ./tile { Tile }

// The chime is in this place from the tick `first` to the tick `last`.
pub data Stay { pitch: Pitch, place: Place, first: Int, last: Int }

pub fn stays_in(show: Show) -> List<Stay> {
  var stays = List<Stay>()
  for pitch in Pitch.all {
    for tick, scene in show.scenes {
      place = scene.place_of(pitch)
      if tick > 0 and show.scenes[tick - 1].place_of(pitch) == place {
        stays[stays.size - 1].last = tick
      } else {
        stays.push(Stay { pitch, place, first: tick, last: tick })
      }
    }
  }

  stays.sorted_by(stay => stay.first)
}

// The tiles that a chime passes over, from the tick before a stay to the tick after it.
pub fn Stay.path(self, show: Show) -> List<Tile> {
  var tiles = List<Tile>()
  for scene in show.scenes[max(@first - 1, 0)..=min(@last + 1, show.last_tick())] {
    tile = match scene.place_of(@pitch) {
      :hung(at) => at
      :carried(robot) => scene.robots[robot]
    }

    if tiles.last() != tile { tiles.push(tile) }
  }

  tiles
}
