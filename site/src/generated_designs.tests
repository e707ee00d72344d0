// On generated designs, what's marked, drawn and heard has to agree with the show. The seeds are
// listed, since the 200 that a parameter would get take ten minutes.
import test_tabs { BrowserTab, css, open_tab, wait }
import ./driver { FakeSpeaker, heard, is_at, marks_of, score, sounds_of }
import ./planning/planner { plan }
import ./rules/design { Design }
import ./rules/pitch { Pitch }
import ./rules/samples { design_of, random_chords, random_design, with_swing }
import ./rules/songbook { Piece }
import ./rules/tile { Tile }
import ./rules/tune { Note }
import ./sound/speaker { Speaker }

with test_tabs, Speaker = FakeSpeaker {}

fn is_on(tab: BrowserTab, selector: Str, tile: Tile) -> Bool {
  is_at(tab, selector, tile % 13, tile / 13)
}

// The first `plain` designs have no chords, and the rest do. Those from `straight` on are swung.
fn design_for(seed: Int, plain: Int, straight: Int) -> Design {
  design = if seed < plain { random_design(u32(seed)) } else { random_chords(u32(seed)) }
  with_swing(design, seed >= straight)
}

// In sixths of a second after the first beat.
fn time_of(beat: Int, design: Design) -> Int {
  is_late = design.tune.is_swung and beat % 4 is 1 | 3
  delay = if is_late { (F64(design.tune.pace) / 3.0).round().to_int_clamped(1, 4) } else { 0 }
  beat * design.tune.pace + delay
}

fn name_of(beat: Int) -> Text { "bar {beat / 4 + 1}, beat {beat % 4 + 1}" }

test "every miss is marked, listed and counted before Play" {
  set_time_limit(120s)
  design = design_for(each(0..36), 24, 32)
  planned = plan(design.floor, design.tune)
  cues = planned.show.cues
  tab = open_tab("/#{design.code()}")
  expect score(tab) == marks_of(cues)

  var lines = List<Text>()
  for beat, chord in cues {
    for cue in chord {
      :clunk(pitch) = cue else continue
      miss = planned.misses.get(Note { beat, pitch }) else panic("a clunk has no reason")
      expect miss != :halted
      lines.push("{pitch.label} {name_of(beat)} {miss.excuse}")
    }
  }

  every_cue = cues.flat_map(chord => chord)
  expect tab.texts(css(".misses li")) == lines
  expect tab.count(css(".ruler svg")) == cues.count(chord => chord.any(cue => cue is :clunk(_)))
  expect tab.texts(css(".cell.clunk")) == lines.map(line => "{line.cut(' ').0}")
  rings = every_cue.count(cue => cue is :ring(_, _))
  if rings + lines.size > 0 {
    expect tab.texts(css(".verdict span")) == ["{rings} of {rings + lines.size} delivered"]
  }

  missed = Pitch.all.filter(pitch => every_cue.has(:clunk(pitch)))
  expect tab.texts(css(".tally"))
    == missed.map(pitch => "{every_cue.count(cue => cue == :clunk(pitch))}")
  expect missed.all(pitch => is_on(tab, ".tally", design.floor.shelf_of(pitch)))
}

test "each note is heard once, on time and as it was marked" {
  set_time_limit(120s)
  design = design_for(each(0..20), 12, 16)
  cues = plan(design.floor, design.tune).show.cues
  tab = open_tab("/#{design.code()}")
  tab.set_frame_rate(8)
  tab.click("Play")
  var waited_ms = 0
  for beat in 0..cues.size {
    // It takes up to a frame to start, and up to another to notice a beat.
    due_ms = 4000 + time_of(beat, design) * 1000 / 6
    for (until_ms, count) in [(due_ms - 10, beat), (due_ms + 260, beat + 1)] {
      wait(Duration.from_ms(until_ms - waited_ms))
      waited_ms = until_ms
      expect heard() == sounds_of(cues[..count])
    }
  }

  // The speaker is told to start each sound at once, or within a few frames.
  expect Speaker.play.calls.all(call => 0.0 <= call.args.delay_seconds <= 0.05)
  expect score(tab) == marks_of(cues)
}

test "every beat of the longest tune sounds as it's marked, when it's jumped to or written" {
  set_time_limit(120s)
  design = design_of("{Piece.canon.original().floor.letters()}-{"CEGAcdeB".repeat(8)}-4")
  cues = plan(design.floor, design.tune).show.cues
  tab = open_tab("/#{design.code()}")
  for beat in 0..64 {
    tab.click(css("#ruler-{beat}"))
    expect tab.count(css(".now #ruler-{beat}")) == 1

    // Typing the note that's already there leaves the plan as it is.
    tab.press(["c", "e", "g", "a", "shift+c", "shift+d", "shift+e", "b"][beat % 8])
  }

  expect heard() == marks_of(cues.flat_map(cue => List.filled(2, cue)))
}

test "a beat's picture is the show's, with a chime at a hammer just if it rings" {
  set_time_limit(120s)
  design = design_for(each(0..20), 12, 16)
  show = plan(design.floor, design.tune).show
  tab = open_tab("/#{design.code()}")
  for beat in 0..show.cues.size by 5 {
    before = heard()
    tab.click(css("#ruler-{beat}"))
    scene = show.scenes[24 + time_of(beat, design)]
    expect tab.count(css("#floor .robot")) == scene.robots.size
    expect scene.robots.all(tile => is_on(tab, ".robot", tile))

    for i, pitch in design.tune.notes[beat].pitches {
      is_at_hammer = design.floor.tiles_with(:hammer).any(tile => {
        is_on(tab, ".hammer", tile) and is_on(tab, ".chime[data-pitch={pitch.name}]", tile)
      })

      expect is_at_hammer == (show.cues[beat][i] is :ring(_, _))
    }

    expect heard() == before + sounds_of(show.cues[beat..=beat])
  }
}
