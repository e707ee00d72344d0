import ./pitch { Pitch }
import ./samples { Edit, chord_after, floor_after, plain_plan }

test "a design reads back from its code" (
  edits: [Edit],
  clicks: [List<Pitch>; 8],
  pace: Pace,
  is_swung: Bool,
) {
  design = Design {
    floor: floor_after(edits),
    tune: Tune { notes: clicks.map(it => chord_after(it)), pace, is_swung },
  }

  expect Design.from_code(design.code()) == design
}

test "a damaged code is refused" {
  expect Design.from_code(plain_plan + "-CDEF-6") is not none
  expect Design.from_code(plain_plan + each("", "-CDEF", "-CDE-6", "-CDEF-0", "-CDEF-6-6")) is none
}
