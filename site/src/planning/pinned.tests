// Pins the shows of many designs, since people's links and saved pieces should go on playing as
// they did. If a hash changes, so has one of these shows, and that should only be done on purpose.
import codec
import sha256
import ../rules/design { Design }
import ../rules/samples { random_chords, random_design, with_swing }
import ../rules/songbook { Piece }
import ../rules/tune { Tune }
import ./hard_designs { Hard }
import ./helpers { plan_for, reasons_in }
import ./planner { plan }
import ./reasons { Reason }

// The link, every robot's and chime's place at every tick, and the reason for each miss.
fn transcript_of(design: Design) -> Text {
  planned = plan_for(design)
  var text = design.code()
  for scene in planned.show.scenes {
    for tile in scene.robots { text.add(" {tile}") }
    for place in scene.chimes {
      text.add(match place {
        :hung(tile) => " @{tile}"
        :carried(robot) => " #{robot}"
      })
    }
  }

  for note, miss in planned.misses { text.add(" {note.beat} {miss.excuse}") }

  text
}

fn hash_of(designs: [Design]) -> Text {
  codec.hex(sha256.sha256(designs.map(transcript_of).join("\n")))
}

test "melodies keep their links, shows and reasons" {
  set_time_limit(120s)
  songs: List<Piece> = [:ode, :twinkle, :quarters, :syne, :canon]
  designs = songs.map(it => it.original())
    + [Hard.crowded_at_30.design(), Hard.crowded_at_45.design()]
    + List.filled_by(500, seed => random_design(u32(seed)))
  expect hash_of(designs) == "c4f586747aa80b03537fa21ac468b5b704753b4581b6ce7ecb11903ebdf43641"
}

test "tunes with chords keep their links, shows and reasons" {
  set_time_limit(120s)
  designs = [Piece.jingle.original()][..] + List.filled_by(300, seed => random_chords(u32(seed)))
  expect hash_of(designs) == "0f81bbe2f104f06ece005128757735b7546264662250da41c82c6bf0aa69e29b"
}

test "tunes whose harmony is salvaged keep their links, shows and reasons" {
  set_time_limit(120s)
  hard: List<Hard> = [:hard_passage_at_120, :hard_passage_at_30, :fragile_last_note]
  straight = hard.map(it => it.design())
  designs = straight + straight.map(it => with_swing(it, true)) + [random_chords(80)]
  expect hash_of(designs) == "7e9e613ce0c2fb6b2cd1e9940d8fbd3ce88745b820022a02e926a18479cd0805"
}

test "each song has its known clunks at every tempo, from the fastest to the slowest" {
  (piece, counts) = each(
    (Piece.ode, "4 3 1 0 0 0 0 0 0 0"),
    (Piece.twinkle, "19 21 22 20 14 14 12 11 5 2"),
    (Piece.quarters, "3 3 3 3 3 3 3 3 2 1"),
    (Piece.syne, "13 12 10 11 4 3 2 1 1 0"),
    (Piece.canon, "8 7 3 2 0 0 0 0 0 0"),
  )

  song = piece.original()
  plans = List.filled_by(10, i => plan(song.floor, Tune { ..song.tune, pace: 3 + i }))
  expect plans.map(it => "{it.show.clunk_count()}").join(" ") == counts
  expect not plans.any(it => reasons_in(it).has(Reason.crowded))
}

test "each hard design has its known clunks, and so many of them are too crowded" {
  set_time_limit(120s)
  (hard, is_swung, clunks, crowded) = each(
    (Hard.hard_passage_at_120, false, 24, 14),
    (Hard.hard_passage_at_30, false, 43, 20),
    (Hard.fragile_last_note, false, 40, 40),
    (Hard.hard_passage_at_120, true, 28, 23),
    (Hard.hard_passage_at_30, true, 51, 20),
    (Hard.fragile_last_note, true, 40, 40),
  )

  planned = plan_for(with_swing(hard.design(), is_swung))
  expect planned.show.clunk_count() == clunks
  expect planned.misses.count((_, miss) => miss == :crowded) == crowded
}
