// The page as a whole. The other .tests files in this folder each take one subject.
import test_tabs { css, open_tab }
import ./driver { FakeSpeaker, is_at, settings_in }
import ./sound/speaker { Speaker }

with test_tabs

test "the first screen shows the warehouse for Ode to Joy" {
  tab = open_tab("/")
  expect [".shelf", ".chime", ".hammer", ".robot", ".crate"].map(it => tab.count(css(it)))
    == [10, 10, 2, 2, 4]
  expect is_at(tab, ".shelf[data-pitch=d]", 4, 0) and is_at(tab, ".chime[data-pitch=d]", 4, 0)
  expect is_at(tab, ".robot", 0, 2) and is_at(tab, ".robot", 12, 3)
  expect is_at(tab, ".hammer", 4, 3) and is_at(tab, ".hammer", 8, 3)
}

// README.md shows this.
test "a first tune rings at every tempo from the first to the fastest"
    with Speaker = FakeSpeaker {} {
  tab = open_tab("/")
  for button in ["Your tune", "E in bar 1, beat 1"] { tab.click(button) }
  for letter in "eefggfedccdeedd".chars { tab.press("{letter}") }
  for tempo in [60, 72, 90, 120] {
    if tempo != 60 { tab.click("Faster") }
    expect settings_in(tab).tempo == tempo
    expect tab.texts(css(".verdict > *")) == ["Every note rings", "15 of 15 delivered"]
    expect tab.is_visible("The whole show takes 80 tiles of driving.")
  }
}

test "the page survives aimless use" {
  set_time_limit(120s)
  open_tab("/").run_random_steps(60)
}
