// Undo and Redo, across pieces and tabs.
import test_tabs { css, open_tab }
import ./driver {
  FakeSpeaker, Settings, arpeggio, drag, is_at, score, settings_in, start_drag, write_arpeggio,
}
import ./rules/songbook { Piece }
import ./sound/speaker { Speaker }

with test_tabs, Speaker = FakeSpeaker {}

test "clearing the notes and starting over can both be undone and redone" {
  tab = open_tab("/")
  for button in ["Add a robot", "More", "Clear the notes", "More", "Start this piece over"] {
    tab.click(button)
  }

  tab.click("Start over")
  expect tab.is_visible("3 clunks")
  tab.click("Undo")
  expect tab.is_visible("Nothing to deliver")
  tab.press("ctrl+z")
  tab.press("ctrl+z")
  expect tab.is_visible("3 clunks") and tab.is_disabled("Undo")
  tab.click("Redo")
  tab.reload()
  expect tab.is_visible("Every note rings")
}

test "a stroke is one step, a press that moves nothing is none, and Undo ends a drag" {
  tab = open_tab("/")
  drag(tab, (1, 5), (5, 5))
  drag(tab, (4, 3), (4, 3))
  start_drag(tab, (2, 0), (9, 0))
  tab.press("ctrl+z")
  tab.pointer_up()
  expect is_at(tab, ".shelf[data-pitch=c]", 2, 0) and tab.count(css(".crate")) == 9
  tab.click("Undo")
  expect tab.count(css(".crate")) == 4 and tab.is_disabled("Undo")
}

test "Undo can't reach into another piece, or erase another tab's work" {
  tab = open_tab("/")
  tab.click("Slower")
  if each(true, false) { tab.click("Canon") } else { open_tab("/").click("Add a robot") }
  expect tab.is_disabled("Undo")
}

test "Undo and Redo outlast a look at another piece" {
  tab = open_tab("/")
  write_arpeggio(tab)
  for button in ["More", "Clear the notes", "Clear", "Canon"] { tab.click(button) }
  expect tab.is_disabled("Undo")
  for button in ["Your tune", "Undo"] { tab.click(button) }
  expect score(tab) == arpeggio
  for button in ["Canon", "Your tune", "Redo"] { tab.click(button) }
  expect score(tab) == ".".repeat(16)
}

test "another tab's edit empties the history of that piece alone, though it isn't open" {
  tab = open_tab("/")
  other = open_tab("/")
  for button in ["Slower", "Canon", "Slower"] { tab.click(button) }
  other.click("Add a robot")
  tab.click("Undo")
  expect settings_in(tab) == Settings { tempo: 90, robots: 2, bars: 7, hammers: 2 }
  tab.click("Ode to Joy")
  expect settings_in(tab) == Settings { tempo: 72, robots: 3, bars: 8, hammers: 2 }
  expect tab.is_disabled("Undo")
}

test "Undo and Redo don't erase a save that this tab never heard of" {
  tab = open_tab("/")
  for button in ["Slower", "Slower", "Undo"] { tab.click(button) }
  is_away = each(false, true)
  if is_away { tab.click("Canon") }
  var theirs = Piece.ode.original()
  theirs.floor.add(:robot)
  tab.store(:local, "workshop", `{"drafts":[["ode","` + theirs.code() + `"]]}`, is_heard: false)
  if is_away {
    tab.click("Ode to Joy")
    expect tab.is_disabled("Undo")
  }

  tab.press(each("ctrl+z", "ctrl+shift+z"))
  expect settings_in(tab) == Settings { tempo: 90, robots: 3, bars: 8, hammers: 2 }
  expect tab.is_disabled("Undo") and tab.is_disabled("Redo")
}

test "Undo works when nothing can be saved" {
  tab = open_tab("/")
  tab.click("Slower")
  tab.set_storage_full(true)
  for button in ["Add a robot", "Add a robot", "Canon", "Ode to Joy", "Undo"] { tab.click(button) }
  expect settings_in(tab) == Settings { tempo: 72, robots: 3, bars: 8, hammers: 2 }
}
