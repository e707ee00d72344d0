import test_tabs { css, open_tab, role, wait }
import ./driver { FakeSpeaker, chord, score, write_chord }
import ./sound/speaker { Speaker }

with test_tabs, Speaker = FakeSpeaker {}

test "Space picks a menu's item, and doesn't play behind it" {
  tab = open_tab("/")
  write_chord(tab)
  tab.click("More")
  tab.press_in("Clear the notes", "space")
  wait(500ms)
  expect tab.count(css("dialog")) == 1 and tab.texts(role(:timer)) == ["Ready"]
  expect score(tab) == chord
}
