import test_tabs { BrowserTab, css, open_tab, wait }
import ./driver { FakeSpeaker, design_in, heard, score, studio }
import ./sound/speaker { Speaker }

with test_tabs, Speaker = FakeSpeaker {}

const refusal = "A tune has at most 16 bars"

fn type_letters(tab: BrowserTab, letters: Str) {
  for letter in letters.chars { tab.press("{letter}") }
}

test "typing past the last beat adds a bar, in the same step as its first note" {
  set_time_limit(120s)
  tab = open_tab("/")
  for button in ["Your tune", "E in bar 1, beat 1"] { tab.click(button) }
  type_letters(tab, "eefggfedccdeedde")
  expect tab.count(css(".beat")) == 16
  type_letters(tab, "efg")
  expect design_in(tab).tune.letters() == "EEFGGFEDCCDEEDDEEFG."
  expect tab.is_focused("G in bar 5, beat 4")
  for _ in 0..3 { tab.press("ctrl+z") }
  expect design_in(tab).tune.letters() == "EEFGGFEDCCDEEDDE"
}

fn typed_to_the_limit() -> BrowserTab {
  tab = open_tab("/#{studio}-{".".repeat(64)}-6")
  tab.click("C in bar 16, beat 4")
  tab.press("d")
  tab
}

test "past 16 bars a letter is refused in silence, until the player goes back" {
  set_time_limit(120s)
  tab = typed_to_the_limit()
  expect not tab.is_visible(refusal)
  type_letters(tab, "eg")
  expect score(tab).ends_with(".D") and tab.is_visible(refusal) and heard() == "CD"
  for key in ["left", "right", "f"] { tab.press(key) }
  for note in ["F", "D", "C"] {
    expect score(tab) == ".".repeat(63) + note
    tab.press("ctrl+z")
  }
}

test "a refused letter leaves the show playing" {
  set_time_limit(120s)
  tab = typed_to_the_limit()
  tab.press("space")
  wait(200ms)
  tab.press("e")
  expect tab.is_visible(refusal) and tab.is_visible("Pause")
}
