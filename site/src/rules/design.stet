import ./floor { Floor }
import ./tune { Pace, Tune }

// Everything that the player chooses.
pub data Design { floor: Floor, tune: Tune }

// One line of text, which needs no escaping in a link.
pub fn Design.code(self) -> Text { "{@floor.letters()}-{@tune.letters()}-{@tune.pace}" }

pub fn Design.from_code(code: Str) -> Design? {
  [floor, notes, pace] = code.split('-').list() else return none
  Design {
    floor: try Floor.parse(floor),
    tune: try Tune.parse(notes, try Pace.of(try pace.to_int())),
  }
}
