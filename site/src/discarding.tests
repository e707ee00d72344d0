// Clearing the notes and starting over, and the questions that they ask first.
import test_tabs { css, open_tab }
import ./driver { FakeSpeaker, Settings, arpeggio, design_in, score, settings_in, write_arpeggio }
import ./rules/chord { rest }
import ./rules/songbook { Piece }
import ./sound/speaker { Speaker }

with test_tabs, Speaker = FakeSpeaker {}

test "Escape keeps a tune from being started over or cleared" {
  tab = open_tab("/")
  write_arpeggio(tab)
  for button in ["More", each("Start this piece over", "Clear the notes")] { tab.click(button) }
  tab.press("escape")
  tab.reload()
  expect score(tab) == arpeggio
}

test "a song asks only about what the player has put into it" {
  tab = open_tab("/")
  for button in ["More", "Start this piece over"] { tab.click(button) }
  expect tab.count(css("dialog")) == 0
  for button in ["Add a robot", "More", "Clear the notes"] { tab.click(button) }
  expect tab.count(css("dialog")) == 0 and tab.is_visible("Nothing to deliver")
  tab.click("Undo")
  expect score(tab) == "EEFGGFEDCCDEEDD.EEFGGFEDCCDEDCC."
  for button in ["More", "Start this piece over", "Start over"] { tab.click(button) }
  expect tab.count(css("#floor .robot")) == 2 and tab.is_visible("3 clunks")
}

// Each is some buttons to press, what would then go on starting over, and what on clearing.
const changes: List<(List<Text>, Text, Text)> = [
  ([], "", ""),
  (["Slower", "Faster"], "", ""),
  (["Slower"], "tempo", ""),
  (["Swing", "Swing"], "", ""),
  (["Swing", "Slower"], "tempo and swing", ""),
  (["Add a hammer"], "floor", ""),
  (["E in bar 1, beat 1"], "notes", "17 notes"),
  (["Remove the last bar", "Add a robot"], "notes and floor", "14 notes"),
  (["More", "Clear the notes"], "notes", ""),
  (
    ["More", "Clear the notes", "C in bar 1, beat 1", "Slower", "Add a robot"],
    "notes, floor and tempo",
    "1 note",
  ),
]

test "whatever would be lost is named first, and goes only on a yes, in one step" {
  set_time_limit(120s)
  tab = open_tab("/")
  tab.click("Big Ben")
  original = design_in(tab)
  (buttons, changed, erased) = each(changes)
  for button in buttons { tab.click(button) }
  before = design_in(tab)
  var cleared = before
  cleared.tune.notes.fill(rest)
  (item, loss, no, yes, after) = each(
    ("Start this piece over", changed, "Keep my changes", "Start over", original),
    ("Clear the notes", erased, "Keep the notes", "Clear", cleared),
  )

  for button in ["More", item] { tab.click(button) }
  if not loss.is_empty() {
    expect tab.has_text(css("dialog"), "Big Ben") and tab.has_text(css("dialog"), "its {loss}.")
    tab.click(no)
    expect design_in(tab) == before
    for button in ["More", item, yes] { tab.click(button) }
  }

  expect tab.count(css("dialog")) == 0 and design_in(tab) == after
  if after != before { tab.click("Undo") }
  expect design_in(tab) == before
}

test "a link withdraws the question, which was about another tune" {
  tab = open_tab("/")
  item = each("Clear the notes", "Start this piece over")
  for button in ["C in bar 1, beat 1", "More", item] { tab.click(button) }
  expect tab.count(css("dialog")) == 1
  tab.visit("/#{Piece.canon.original().code()}")
  expect tab.count(css("dialog")) == 0 and design_in(tab) == Piece.canon.original()
}

test "what another tab writes while the question is up comes back with Undo" {
  (tab, other) = (open_tab("/"), open_tab("/"))
  for button in ["Slower", "More", "Start this piece over"] { tab.click(button) }
  other.click("Add a robot")
  for button in ["Start over", "Undo"] { tab.click(button) }
  expect settings_in(other) == Settings { tempo: 72, robots: 3, bars: 8, hammers: 2 }
  expect tab.is_disabled("Undo")
}
