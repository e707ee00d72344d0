import test_tabs { css, open_tab }
import ./driver { FakeSpeaker, chord, score, write_chord }
import ./sound/speaker { Speaker }

with test_tabs, Speaker = FakeSpeaker {}

test "Escape keeps a tune from being started over or cleared" {
  tab = open_tab("/")
  write_chord(tab)
  for button in ["More", each("Start this piece over", "Clear the notes")] { tab.click(button) }
  tab.press("escape")
  tab.reload()
  expect score(tab) == chord
}

test "a song asks only about what the player has put into it" {
  tab = open_tab("/")
  for button in ["More", "Start this piece over"] { tab.click(button) }
  expect tab.count(css("dialog")) == 0
  for button in ["Add a robot", "More", "Clear the notes"] { tab.click(button) }
  expect tab.count(css("dialog")) == 0 and tab.is_visible("Nothing to deliver")
  tab.click("Undo")
  expect score(tab) == "EEFGGFEDCCDEEDD.EEFGGFEDCCDEDCC."
  for button in ["More", "Start this piece over", "Start over"] { tab.click(button) }
  expect tab.count(css("#floor .robot")) == 2 and tab.is_visible("3 clunks")
}
