import ./floor { Floor }
import ./tune { Pace, Tune }

// Everything that the player chooses.
pub data Design { floor: Floor, tune: Tune }

// One line of text, which needs no escaping in a link.
pub fn Design.code(self) -> Text {
  swing = if @tune.is_swung { "s" } else { "" }
  "{@floor.letters()}-{@tune.letters()}-{@tune.pace}{swing}"
}

pub fn Design.from_code(code: Str) -> Design? {
  [floor, notes, ending] = code.split('-').list() else return none
  pace = ending.strip_suffix("s") else ending
  var tune = try Tune.parse(notes, try Pace.of(try pace.to_int()))
  tune.is_swung = ending.ends_with("s")
  Design { floor: try Floor.parse(floor), tune }
}
