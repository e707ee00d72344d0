// The floor plan, and the ways in which a player can rearrange it.
import ./pitch { Pitch }
import ./tile { Tile, all_tiles, distance, neighbors, tile_count }

pub const most_hammers = 4
pub const most_robots = 6

// Each dock has one robot, which starts and ends there.
pub type Fixture = aisle | crate | shelf(Pitch) | hammer | dock

pub type Floor { pub readonly fixtures: List<Fixture> } where fixtures.size == tile_count
  // There's one shelf for each chime, only a few hammers, and always a robot.
  claim every pitch: Pitch { @fixtures.count(it => it == :shelf(pitch)) == 1 }
  claim 1 <= @fixtures.count(it => it == :hammer) <= 4
  claim 1 <= @fixtures.count(it => it == :dock) <= 6

pub fn Floor.is_drivable(self, tile: Tile) -> Bool { @fixtures[tile] is :aisle | :dock }

pub fn Floor.count(self, fixture: Fixture) -> Int { @fixtures.count(it => it == fixture) }

// The tiles that have this fixture, in reading order.
pub fn Floor.tiles_with(self, fixture: Fixture) -> List<Tile> {
  claim every tile in result { @fixtures[tile] == fixture }
  claim every tile: Tile {
    if @fixtures[tile] == fixture { result.has(tile) }
  }

  claim every later in 0..result.size {
    every earlier in 0..later { result[earlier] < result[later] }
  }

  var found = List<Tile>()
  for tile in 0..tile_count {
    if @fixtures[tile] == fixture { found.push(tile) }
  }

  found
}

pub fn Floor.shelf_of(self, pitch: Pitch) -> Tile {
  claim @fixtures[result] == :shelf(pitch)

  @fixtures.find(:shelf(pitch)) else panic("every chime has a shelf")
}

pub fn Floor.swap(edit self, a: Tile, b: Tile) { @fixtures.swap(a, b) }

pub fn Floor.stack_crate(edit self, tile: Tile) {
  if @fixtures[tile] == :aisle { @fixtures[tile] = :crate }
}

pub fn Floor.clear_crate(edit self, tile: Tile) {
  if @fixtures[tile] == :crate { @fixtures[tile] = :aisle }
}

// The things that a player can have more or fewer of.
pub table Equipment | fixture: Fixture | most: Int {
  robot             | :dock            | most_robots
  hammer            | :hammer          | most_hammers
}

pub fn Floor.can_add(self, equipment: Equipment) -> Bool {
  @count(equipment.fixture) < equipment.most and @fixtures.has(:aisle)
}

pub fn Floor.can_remove(self, equipment: Equipment) -> Bool { @count(equipment.fixture) > 1 }

pub fn Floor.add(edit self, equipment: Equipment) {
  if @can_add(equipment) and @spot_for(equipment) is some(tile) {
    @fixtures[tile] = equipment.fixture
  }
}

// Removes the last one in reading order.
pub fn Floor.remove(edit self, equipment: Equipment) {
  if @can_remove(equipment) and @tiles_with(equipment.fixture).last() is some(tile) {
    @fixtures[tile] = :aisle
  }
}

// New equipment goes after the others in reading order if it can, so that adding one and then
// removing one changes nothing. It goes close to them, where it has room around it.
fn Floor.spot_for(self, equipment: Equipment) -> Tile? {
  claim if result is some(tile) { @fixtures[tile] == :aisle }

  last = @tiles_with(equipment.fixture).last() else panic("a floor has some of each")
  @tiles_with(:aisle).min_by(tile => {
    room = neighbors[tile].count(next => @fixtures[next] == :aisle)
    (tile < last, distance(tile, last) - 2 * room)
  })
}

fn Fixture.letter(self) -> u8 {
  match self {
    :aisle => '.'
    :crate => 'x'
    :shelf(pitch) => pitch.letter
    :hammer => 'H'
    :dock => 'R'
  }
}

fn Fixture.from_letter(letter: u8) -> Fixture? {
  match letter {
    '.' => :aisle
    'x' => :crate
    'H' => :hammer
    'R' => :dock
    else => :shelf(try Pitch.from_letter(letter))
  }
}

// Reads a letter for each tile. Spaces and line breaks are ignored.
pub fn Floor.parse(text: Str) -> Floor? {
  var fixtures = List<Fixture>()
  for letter in text.bytes {
    if not letter.is_space() { fixtures.push(try Fixture.from_letter(letter)) }
  }

  is_complete = fixtures.size == tile_count
    and Pitch.all.all(pitch => fixtures.count(it => it == :shelf(pitch)) == 1)
    and 1 <= fixtures.count(it => it == :hammer) <= most_hammers
    and 1 <= fixtures.count(it => it == :dock) <= most_robots
  if is_complete { Floor { fixtures } } else { none }
}

pub fn Floor.letters(self) -> Text {
  @fixtures.map(fixture => "{Char(fixture.letter())}").join("")
}
