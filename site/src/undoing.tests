import test_tabs { css, open_tab }
import ./driver { FakeSpeaker, drag, is_at, start_drag }
import ./sound/speaker { Speaker }

with test_tabs, Speaker = FakeSpeaker {}

test "clearing the notes and starting over can both be undone and redone" {
  tab = open_tab("/")
  for button in ["Add a robot", "More", "Clear the notes", "More", "Start this piece over"] {
    tab.click(button)
  }

  expect tab.is_visible("3 clunks")
  tab.click("Undo")
  expect tab.is_visible("Nothing to deliver")
  tab.press("ctrl+z")
  tab.press("ctrl+z")
  expect tab.is_visible("3 clunks") and tab.is_disabled("Undo")
  tab.click("Redo")
  tab.reload()
  expect tab.is_visible("Every note rings")
}

test "a stroke is one step, a press that moves nothing is none, and Undo ends a drag" {
  tab = open_tab("/")
  drag(tab, (1, 5), (5, 5))
  drag(tab, (4, 3), (4, 3))
  start_drag(tab, (2, 0), (9, 0))
  tab.press("ctrl+z")
  tab.pointer_up()
  expect is_at(tab, ".shelf[data-pitch=c]", 2, 0) and tab.count(css(".crate")) == 9
  tab.click("Undo")
  expect tab.count(css(".crate")) == 4 and tab.is_disabled("Undo")
}

test "Undo can't reach into another piece, or erase another tab's work" {
  tab = open_tab("/")
  tab.click("Slower")
  if each(true, false) { tab.click("Canon") } else { open_tab("/").click("Add a robot") }
  expect tab.is_disabled("Undo")
}
