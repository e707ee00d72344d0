// The keyboard's shortcuts, also in menus and questions.
import test_tabs { css, open_tab, role, wait }
import ./driver { FakeSpeaker, arpeggio, score, write_arpeggio }
import ./sound/speaker { Speaker }

with test_tabs, Speaker = FakeSpeaker {}

test "Space picks a menu's item, and doesn't play behind it" {
  tab = open_tab("/")
  write_arpeggio(tab)
  tab.click("More")
  tab.press_in("Clear the notes", "space")
  wait(500ms)
  expect tab.count(css("dialog")) == 1 and tab.texts(role(:timer)) == ["Ready"]
  expect score(tab) == arpeggio
}

test "wherever the focus is in the menu or a question, Space does just what Enter does" {
  set_time_limit(120s)
  keys = each("", "down", "down down", "down enter", "down enter tab", "down down enter tab")
  seen = ["enter", "space"].map(last => {
    tab = open_tab("/", browser: last)
    for button in ["Your tune", "C in bar 1, beat 1", "More"] { tab.click(button) }
    for key in keys.words() { tab.press(key) }
    tab.press(last)
    expect tab.count(css(".play"), showing: "Play") == 1
    tab.screen()
  })

  expect seen[0] == seen[1]
}

test "Space plays from the menu's button, but only once the menu has closed" {
  tab = open_tab("/")
  tab.click("More")
  if each(true, false) { tab.press("escape") } else { tab.press_in("More", "space") }
  expect tab.count(role(:menu)) == 0 and tab.is_visible("Play")
  tab.press_in("More", "space")
  expect tab.count(role(:menu)) == 0 and tab.is_visible("Pause")
}

test "each pair of keys steps through the beats, and changes no note" {
  (back, forward) = each((",", "."), ("[", "]"), ("alt+[", "alt+]"))
  tab = open_tab("/")
  notes = score(tab)
  tab.click("Go to bar 2, beat 1")
  tab.press(forward)
  expect tab.name_of(css(".now .ruler")) == "Go to bar 2, beat 2"
  for _ in 0..2 { tab.press(back) }
  expect tab.name_of(css(".now .ruler")) == "Go to bar 1, beat 4"
  expect score(tab) == notes
}

test "the help lists both pairs, and gives each command one line" {
  tab = open_tab("/")
  tab.click("Help")
  expect [",", ".", "[", "]"].all(key => tab.texts(css(".help kbd")).has(key))
  labels = tab.texts(css(".help dt"))
  expect labels.size == 9 and Set.of(labels).size == 9
  expect labels[2..4] == ["Back a beat", "Forward a beat"]
  expect tab.texts(css(".help dd"))[2..4] == ["[ or ,", "] or ."]
}
