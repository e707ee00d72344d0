// Steps and questions that the page tests share.
import test_tabs { BrowserTab, css, open_blank_tab }
import ./rules/design { Design }
import ./rules/samples { design_of }
import ./rules/show { Cue }
import ./sound/sounds { Sound }
import ./sound/speaker { Speaker }

// A link to a show that's easy to work out by hand. One robot takes C three tiles to a hammer,
// another takes D one tile, and a third is walled in.
pub const two_errands =
  "/#CxxxxxxxDxxxx" + "R...HxxxR.HxR" + "x".repeat(52) + "EFGABcdexxxxx-CD..-6"

// A touch screen has to be added before the page loads.
pub fn open_window(
  width: Int,
  height: Int,
  has_touch: Bool = false,
  address: Str = "/",
) -> BrowserTab {
  tab = open_blank_tab()
  if has_touch { tab.add_touch_screen() }
  tab.resize(width, height)
  tab.visit(address)
  tab
}

pub data Settings { tempo: Int, robots: Int, bars: Int, hammers: Int }

pub fn settings_in(tab: BrowserTab) -> Settings {
  [tempo, robots, bars, hammers] = tab.texts(css(".stepper b"))
      .map(text => text.to_int() else panic("not a number: {text}"))
    else panic("there are four settings")
  Settings { tempo, robots, bars, hammers }
}

// The transform of something that's drawn in the middle of a tile.
pub fn spot(column: Int, row: Int) -> Text { "translate({46 + 60 * column}.0 {46 + 60 * row}.0)" }

pub fn is_at(tab: BrowserTab, selector: Str, column: Int, row: Int) -> Bool {
  tab.count(css("#floor {selector}[transform='{spot(column, row)}']")) == 1
}

pub data FakeSpeaker {}

pub FakeSpeaker is Speaker {
  fn wake(self) {}
  fn play(self, _sounds: [Sound], _delay_seconds: F64) {}
}

// Marks or sounds that share a beat go in parentheses.
fn together(parts: [Text]) -> Text {
  if parts.size > 1 { "({parts.join("")})" } else { parts.join("") }
}

// The notes that have been played so far, with an x for each clunk.
pub fn heard() -> Text {
  var notes = ""
  for call in Speaker.play.calls {
    notes.add(together(call.args.sounds.map(sound => match sound {
      :chime(pitch) => "{pitch.label}"
      :clunk => "x"
      :latch => ""
    })))
  }

  notes
}

// The score as it's drawn, with a dot for each rest and an x for each note that's marked as missed.
pub fn score(tab: BrowserTab) -> Text {
  var text = ""
  for number in 1..=tab.count(css(".beat")) {
    beat = ".beat:nth-child({number})"
    missed = tab.texts(css("{beat}.missed .clunk"))
    written = tab.texts(css("{beat} [aria-pressed=true]"))
    marks = written.map(label => if missed.has(label) { "x" } else { copy label })
    text.add(if marks.is_empty() { "." } else { together(marks) })
  }

  text
}

fn mark_of(cue: Cue) -> Text {
  if cue is :ring(pitch, _) { pitch.label } else { "x" }
}

// What `score` should read for these beats.
pub fn marks_of(beats: [List<Cue>]) -> Text {
  beats.map(cues => if cues.is_empty() { "." } else { together(cues.map(mark_of)) }).join("")
}

// What `heard` should read for these beats.
pub fn sounds_of(beats: [List<Cue>]) -> Text {
  var text = ""
  for cues in beats {
    var sounds = cues.filter(cue => cue is :ring(_, _)).map(mark_of)
    if sounds.size < cues.size { sounds.push("x") }
    text.add(together(sounds))
  }

  text
}

// A real click would move the focus, and so end a gesture.
pub fn design_in(tab: BrowserTab) -> Design {
  tab.fire_event("Copy a link", "click")
  link = tab.copied() else panic("nothing was copied")
  design_of(link.cut('#').1 else "")
}

pub fn point_at(tab: BrowserTab, column: Int, row: Int) {
  tab.point_at(css("#floor"), F64(46 + 60 * column), F64(46 + 60 * row))
}

pub fn start_drag(tab: BrowserTab, from: (Int, Int), to: (Int, Int)) {
  point_at(tab, from.0, from.1)
  tab.pointer_down()
  point_at(tab, to.0, to.1)
}

pub fn drag(tab: BrowserTab, from: (Int, Int), to: (Int, Int)) {
  start_drag(tab, from, to)
  tab.pointer_up()
}

pub fn write_arpeggio(tab: BrowserTab) {
  for button in ["Your tune", "C in bar 1, beat 1", "E in bar 1, beat 2", "G in bar 1, beat 3"] {
    tab.click(button)
  }
}

// What `score` reads after `write_arpeggio`.
pub const arpeggio = "CEG............."
