import test_tabs { css, open_tab, role, wait }
import ./driver { FakeSpeaker, heard, score }
import ./sound/speaker { Speaker }

with test_tabs, Speaker = FakeSpeaker {}

test "the clunks that are heard are the ones that were marked before Play" {
  tab = open_tab("/")
  tab.set_frame_rate(10)
  marked = score(tab)
  expect marked == "EEFGGFEDxCDEEDD.EEFGGFEDxxDEDCC."
  tab.click("Play")
  wait(30s)
  expect heard() == marked.replace(".", "")
}

test "a click writes a note, adds one to its beat or erases it" {
  tab = open_tab("/")
  tab.click("D in bar 4, beat 4")
  tab.click("F in bar 1, beat 2")
  tab.click("E in bar 1, beat 1")
  expect score(tab).starts_with(".(FE)FG") and score(tab)[18] == 'D'
  expect heard() == "D(FE)"
}

test "a tune can be typed, and the cursor stays on the grid" {
  tab = open_tab("/")
  for _ in 0..7 { tab.click("Remove the last bar") }
  for _ in 0..8 { tab.click("Slower") }
  tab.focus("C in bar 1, beat 1")
  for key in ["left", "down", "g", "shift+c", "a", "b", "right", "c"] { tab.press(key) }
  expect score(tab) == "GC′AC"
  for key in ["left", "backspace", "left", "up", "enter"] { tab.press(key) }
  expect score(tab) == "G(C′D).C"
}

test "after a click on the ruler, Delete erases that beat's note" {
  tab = open_tab("/")
  tab.click("Go to bar 1, beat 3")
  tab.press("delete")
  expect score(tab).starts_with("EE.G")
}

test "however the focus came to a beat, a key writes there and nowhere else" {
  set_time_limit(120s)
  tab = open_tab("/")
  for button in ["Your tune", "Remove the last bar"] { tab.click(button) }
  tab.focus("G in bar 2, beat 2")
  for _ in 0..2 {
    match each("ruler", "last cell", "left", "right", "]") {
      "ruler" => tab.click(css("#ruler-{each(0, 11)}"))
      "last cell" => tab.focus(css("#cell-11-c"))
      key => tab.press(key)
    }
  }

  // This brings the last bar back, and leaves the focus where it is.
  tab.press("ctrl+z")
  label = tab.name_of(css(".beat :focus"))
  tab.press("b")
  written = tab.name_of(css(".cell[aria-pressed=true]"))
  expect written.cut_text("bar").1 == label.cut_text("bar").1
}

test "a gentler tempo or another robot clears the marks" {
  tab = open_tab("/")
  (button, times) = each(("Slower", 2), ("Add a robot", 1))
  for _ in 0..times { tab.click(button) }
  expect score(tab) == "EEFGGFEDCCDEEDD.EEFGGFEDCCDEDCC."
}

test "the settings show what there is, and stop at their limits" {
  set_time_limit(120s)
  tab = open_tab("/")
  expect tab.texts(css(".stepper")) == ["90 Tempo", "2 Robots", "8 Bars", "2 Hammers"]
  for button in ["Faster", "Add a robot", "Add a bar", "Add a hammer"] {
    while tab.is_enabled(button) { tab.click(button) }
  }

  expect tab.texts(css(".stepper")) == ["120 Tempo", "6 Robots", "16 Bars", "4 Hammers"]
  expect ["#floor .robot", ".beat", ".hammer"].map(it => tab.count(css(it))) == [6, 64, 4]
  for button in ["Slower", "Remove a robot", "Remove the last bar", "Remove a hammer"] {
    while tab.is_enabled(button) { tab.click(button) }
  }

  expect tab.texts(css(".stepper")) == ["30 Tempo", "1 Robot", "1 Bar", "1 Hammer"]
}

test "a change during the show stops it and goes back to the top" {
  tab = open_tab("/")
  tab.click("Play")
  wait(5s)
  tab.click("Remove a robot")
  wait(5s)
  expect tab.texts(role(:timer)) == ["Ready"] and heard() == "EE"
}

test "the ruler jumps to a beat, and the show goes on from there" {
  tab = open_tab("/")
  tab.click("Go to bar 2, beat 2")
  expect tab.texts(css(".now [aria-pressed=true]")) == ["F"] and heard() == "F"
  tab.click("Play")
  wait(1500ms)
  expect heard() == "FED"
}
