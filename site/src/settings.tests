// The steppers for the tempo, the robots, the bars and the hammers.
import test_tabs { css, open_tab }
import ./driver { score }

with test_tabs

test "the settings show what there is, and stop at their limits" {
  set_time_limit(120s)
  tab = open_tab("/")
  expect tab.texts(css(".stepper")) == ["90 Tempo", "2 Robots", "8 Bars", "2 Hammers"]
  for button in ["Faster", "Add a robot", "Add a bar", "Add a hammer"] {
    while tab.is_enabled(button) { tab.click(button) }
  }

  expect tab.texts(css(".stepper")) == ["120 Tempo", "6 Robots", "16 Bars", "4 Hammers"]
  expect ["#floor .robot", ".beat", ".hammer"].map(it => tab.count(css(it))) == [6, 64, 4]
  for button in ["Slower", "Remove a robot", "Remove the last bar", "Remove a hammer"] {
    while tab.is_enabled(button) { tab.click(button) }
  }

  expect tab.texts(css(".stepper")) == ["30 Tempo", "1 Robot", "1 Bar", "1 Hammer"]
}

test "a gentler tempo or another robot clears the marks" {
  tab = open_tab("/")
  (button, times) = each(("Slower", 2), ("Add a robot", 1))
  for _ in 0..times { tab.click(button) }
  expect score(tab) == "EEFGGFEDCCDEEDD.EEFGGFEDCCDEDCC."
}
