// Clicking in the score, and which beat has the focus.
import test_tabs { css, open_tab }
import ./driver { FakeSpeaker, heard, score }
import ./sound/speaker { Speaker }

with test_tabs, Speaker = FakeSpeaker {}

test "a click writes a note, adds one to its beat or erases it" {
  tab = open_tab("/")
  tab.click("D in bar 4, beat 4")
  tab.click("F in bar 1, beat 2")
  tab.click("E in bar 1, beat 1")
  expect score(tab).starts_with(".(FE)FG") and score(tab)[18] == 'D'
  expect heard() == "D(FE)"
}

test "after a click on the ruler, Delete erases that beat's note" {
  tab = open_tab("/")
  tab.click("Go to bar 1, beat 3")
  tab.press("delete")
  expect score(tab).starts_with("EE.G")
}

test "however the focus came to a beat, a key writes there and nowhere else" {
  set_time_limit(120s)
  tab = open_tab("/")
  for button in ["Your tune", "Remove the last bar"] { tab.click(button) }
  tab.focus("G in bar 2, beat 2")
  for _ in 0..2 {
    match each("ruler", "last cell", "left", "right", "]") {
      "ruler" => tab.click(css("#ruler-{each(0, 11)}"))
      "last cell" => tab.focus(css("#cell-11-c"))
      key => tab.press(key)
    }
  }

  // This brings the last bar back, and leaves the focus where it is.
  tab.press("ctrl+z")
  label = tab.name_of(css(".beat :focus"))
  tab.press("b")
  written = tab.name_of(css(".cell[aria-pressed=true]"))
  expect written.cut_text("bar").1 == label.cut_text("bar").1
}
