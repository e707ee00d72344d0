import test_tabs { css, open_tab, role }
import ./driver { FakeSpeaker, drag, heard, is_at }
import ./sound/speaker { Speaker }

with test_tabs, Speaker = FakeSpeaker {}

test "each missed delivery is listed, and counted at its shelf" {
  tab = open_tab("/")
  expect tab.texts(css(".verdict > *")) == ["3 clunks", "27 of 30 delivered"]
  expect tab.texts(css(".misses li")) == [
    "C bar 3, beat 1 Can't get there in time",
    "C bar 7, beat 1 Can't get there in time",
    "C bar 7, beat 2 Can't get there in time",
  ]
  expect tab.texts(css(".tally")) == ["3"] and is_at(tab, ".tally", 2, 0)
}

test "a miss in the list goes to its moment" {
  tab = open_tab("/")
  tab.click(css(".misses li:first-child button"))
  expect tab.texts(role(:timer)) == ["Bar 3 of 8"]
  expect heard() == "x" and tab.count(css(".thud")) == 1
}

test "a remedy does what it promised" {
  tab = open_tab("/")
  (remedy, settings) = each(("+1 robot", "90 3 8 2"), ("Slow to 60", "60 2 8 2"))
  tab.click("{remedy} no clunks left")
  expect tab.texts(css(".stepper b")).join(" ") == settings
  expect tab.texts(css(".verdict > *")) == ["Every note rings", "30 of 30 delivered"]
  expect tab.count(css(".tally, .misses, .remedies")) == 0
}

test "a shelf that's walled in is reported, and no useless remedy is offered" {
  tab = open_tab("/")
  tab.click("Add a robot")
  for tile in [(1, 0), (2, 1), (3, 0)] { drag(tab, tile, tile) }
  expect tab.texts(css(".misses .muted")) == List.filled(6, "No aisle leads there")
  expect tab.count(css(".remedies button")) == 0
}
