// Typing letters into the score, and past its end.
import random
import test_tabs { BrowserTab, css, open_tab, wait }
import ./driver { FakeSpeaker, design_in, heard, score }
import ./rules/samples { studio }
import ./sound/speaker { Speaker }

with test_tabs, Speaker = FakeSpeaker {}

const refusal = "A tune has at most 16 bars"

fn type_letters(tab: BrowserTab, letters: Str) {
  for letter in letters.chars { tab.press("{letter}") }
}

fn typed_to_the_limit() -> BrowserTab {
  tab = open_tab("/#{studio}-{".".repeat(64)}-6")
  tab.click("C in bar 16, beat 4")
  tab.press("d")
  tab
}

test "a tune can be typed, and the cursor stays on the grid" {
  tab = open_tab("/")
  for _ in 0..7 { tab.click("Remove the last bar") }
  for _ in 0..8 { tab.click("Slower") }
  tab.focus("C in bar 1, beat 1")
  for key in ["left", "down", "g", "shift+c", "a", "b", "right", "c"] { tab.press(key) }
  expect score(tab) == "GC′AC"
  for key in ["left", "backspace", "left", "up", "enter"] { tab.press(key) }
  expect score(tab) == "G(C′D).C"
}

test "typing past the last beat adds a bar, in the same step as its first note" {
  set_time_limit(120s)
  tab = open_tab("/")
  for button in ["Your tune", "E in bar 1, beat 1"] { tab.click(button) }
  type_letters(tab, "eefggfedccdeedde")
  expect tab.count(css(".beat")) == 16
  type_letters(tab, "efg")
  expect design_in(tab).tune.letters() == "EEFGGFEDCCDEEDDEEFG."
  expect tab.is_focused("G in bar 5, beat 4")
  for _ in 0..3 { tab.press("ctrl+z") }
  expect design_in(tab).tune.letters() == "EEFGGFEDCCDEEDDE"
}

test "past 16 bars a letter is refused in silence, until the player goes back" {
  set_time_limit(120s)
  tab = typed_to_the_limit()
  expect not tab.is_visible(refusal)
  type_letters(tab, "eg")
  expect score(tab).ends_with(".D") and tab.is_visible(refusal) and heard() == "CD"
  for key in ["left", "right", "f"] { tab.press(key) }
  for note in ["F", "D", "C"] {
    expect score(tab) == ".".repeat(63) + note
    tab.press("ctrl+z")
  }
}

test "a refused letter leaves the show playing" {
  set_time_limit(120s)
  tab = typed_to_the_limit()
  tab.press("space")
  wait(200ms)
  tab.press("e")
  expect tab.is_visible(refusal) and tab.is_visible("Pause")
}

test "a letter that changes no note still counts as typed, and Ctrl+A types nothing" {
  tab = open_tab("/#{studio}-CDEF-6s")
  tab.focus("F in bar 1, beat 4")
  for key in ["f", "m", "shift+g", "shift+e", "ctrl+a"] { tab.press(key) }
  expect design_in(tab).code() == "{studio}-CDEFGe..-6s"
  for _ in 0..2 { tab.press("ctrl+z") }
  expect design_in(tab).code() == "{studio}-CDEF-6s"
}

test "Backspace on the last beat makes room there for the next letter" {
  tab = open_tab("/#{studio}-....-6")
  tab.focus("C in bar 1, beat 4")
  for key in ["c", "backspace", "d"] { tab.press(key) }
  expect score(tab) == "...D"
  tab.press("e")
  expect design_in(tab).code() == "{studio}-...DE...-6"
}

// A plain model of typing. `just_typed` is the beat of a letter that nothing has come after.
type Typist { beats: List<Text>, focus: Int, just_typed: Int? = none }

fn Typist.write(edit self, letter: Str) {
  beat = @just_typed.map(it => it + 1) else @focus
  if beat == 64 { return }
  if beat == @beats.size { @beats.grow_by(4, ".") }
  @beats[beat] = letter.upper_ascii()
  @just_typed = beat
  @focus = min(beat + 1, @beats.size - 1)
}

// Things to do between two letters. None of them leaves the notes or the focused beat different.
table Aside     | ends_typing: Bool {
  nothing       | false
  mute          | false
  step          | false
  help          | false
  arrow         | true
  click         | true
  swing_twice   | true
  undo_and_redo | true
  another_piece | true
  another_tab   | true
}

fn Aside.carry_out(self, tab: BrowserTab, other: BrowserTab, focus: Int) {
  match self {
    :nothing => {}
    :mute => tab.press("m")
    :step => tab.press(",")
    :help => for key in ["?", "escape"] { tab.press(key) }
    :arrow => tab.press("up")
    :click => {
      // Refusals may cover the end of the score, and they stay while the pointer is on them.
      tab.hover("Mute")
      wait(6s)
      tab.click(css("#ruler-{focus}"))
    }
    :swing_twice => type_letters(tab, "ss")
    :undo_and_redo => for key in ["ctrl+z", "ctrl+shift+z"] { tab.press(key) }
    :another_piece => {
      for title in ["Canon", "Your tune"] { tab.press_in(title, "enter") }
      tab.focus(css("#cell-{focus}-c"))
    }
    :another_tab => other.click("Swing")
  }
}

test "whatever comes between two letters, they go where a plain model puts them" {
  set_time_limit(120s)
  size = each(4, 64)
  var typist = Typist { beats: List.filled(size, "."), focus: size - 1 }, rng = random.new(1)
  (tab, other) = (open_tab("/#{studio}-{".".repeat(size)}-6"), open_tab("/"))
  tab.focus(css("#cell-{size - 1}-c"))
  var asides = Aside.all[..] + Aside.all
  rng.shuffle(edit asides)
  for aside in asides {
    aside.carry_out(tab, other, typist.focus)
    if aside.ends_typing { typist.just_typed = none }
    for _ in 0..=rng.below(4) {
      letter = ["a", "b", "c", "d", "e", "f", "g"][rng.below(7)]
      tab.press(letter)
      typist.write(letter)

      // Copying a link would be a click.
      expect (tab.stored(:local, "workshop") else "").contains("-{typist.beats.join("")}-")
    }
  }
}
