// Dragging things and drawing crates on the floor, by mouse, finger or keys.
import test_tabs { css, open_tab }
import ./driver { FakeSpeaker, drag, is_at, point_at, start_drag }
import ./sound/speaker { Speaker }

with test_tabs, Speaker = FakeSpeaker {}

test "the marks follow a shelf while it's still being dragged" {
  tab = open_tab("/")
  expect tab.count(css(".clunk")) == 3
  start_drag(tab, (2, 0), (9, 0))
  expect tab.count(css(".clunk")) == 0
  tab.pointer_up()
  point_at(tab, 5, 5)
  expect is_at(tab, ".shelf[data-pitch=c]", 9, 0) and is_at(tab, ".chime[data-pitch=c]", 9, 0)
}

test "a thing trades places with what it's dropped on, and not with what it passed over" {
  tab = open_tab("/")
  start_drag(tab, (4, 3), (4, 0))
  point_at(tab, 0, 2)
  tab.pointer_up()
  expect is_at(tab, ".hammer", 0, 2) and is_at(tab, ".robot", 4, 3)
  expect is_at(tab, ".shelf[data-pitch=d]", 4, 0)
}

test "a stroke stacks or clears a row of crates, and spares the hammer in it" {
  tab = open_tab("/")
  drag(tab, (2, 3), (6, 3))
  expect tab.count(css(".crate")) == 8 and is_at(tab, ".hammer", 4, 3)
  drag(tab, (3, 3), (7, 3))
  expect tab.count(css(".crate")) == 5 and is_at(tab, ".crate", 2, 3)
}

test "Escape abandons a drag" {
  tab = open_tab("/")
  start_drag(tab, (2, 0), (9, 0))
  tab.press("escape")
  point_at(tab, 9, 1)
  tab.pointer_up()
  expect is_at(tab, ".shelf[data-pitch=c]", 2, 0) and tab.count(css(".crate")) == 4
}

test "a thing that's let go outside stays on its last tile" {
  tab = open_tab("/")
  start_drag(tab, (2, 0), (12, 1))
  point_at(tab, 14, 1)
  tab.pointer_up()
  point_at(tab, 5, 5)
  expect is_at(tab, ".shelf[data-pitch=c]", 12, 1)
}

test "a second finger is ignored, and an interrupted touch changes nothing" {
  tab = open_tab("/")
  floor = css("#floor")
  tab.finger_down(floor, 166.0, 46.0)
  tab.finger_move(floor, 166.0, 166.0)
  tab.finger_down(floor, 406.0, 286.0, finger: 2)
  tab.finger_move(floor, 466.0, 286.0, finger: 2)
  tab.finger_up(finger: 2)
  expect is_at(tab, ".shelf[data-pitch=c]", 2, 2)
  tab.cancel_touch()
  expect is_at(tab, ".shelf[data-pitch=c]", 2, 0) and tab.count(css(".crate")) == 4
}

test "the keys clear a crate and move a shelf" {
  tab = open_tab("/")
  tab.focus(css("#floor"))
  for key in ["up", "enter", "right", "right", "enter", "down", "enter", "down"] { tab.press(key) }
  expect is_at(tab, ".shelf[data-pitch=c]", 2, 1) and tab.count(css(".crate")) == 3
  expect tab.texts(css(".stage .sr-only")) == ["Aisle, column 3, row 3"]
}

test "a thing that was picked up by the keys is put down by a click or a tap" {
  tab = open_tab("/")
  floor = css("#floor")
  tab.focus(floor)
  for key in ["right", "right", "enter", "down"] { tab.press(key) }
  if each(true, false) {
    drag(tab, (9, 1), (9, 1))
  } else {
    tab.finger_down(floor, 586.0, 106.0)
    tab.finger_up()
  }

  point_at(tab, 5, 5)
  expect is_at(tab, ".shelf[data-pitch=c]", 9, 1) and tab.count(css(".crate")) == 4
}
