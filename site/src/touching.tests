import test_tabs { BrowserTab, css, wait }
import ./driver { is_at, open_window }

with test_tabs

// The finger starts 39 pixels in from the window's left edge, and 160 down.
fn swipe(tab: BrowserTab, distance: F64) {
  page = css("body")
  y = 160.0 - tab.bounding_box(page).y
  tab.finger_down(page, 39.0, y)
  tab.finger_move(page, 39.0, y + distance)
  tab.finger_up()
  wait(1s)
}

fn can_swipe_to(tab: BrowserTab, target: Str, window_height: Int) -> Bool {
  for _ in 0..15 {
    box = tab.bounding_box(target)
    if 0.0 <= box.y <= F64(window_height) - box.height { return true }
    swipe(tab, if box.y < 0.0 { 120.0 } else { -120.0 })
  }

  false
}

test "on a phone that's held sideways, swipes get away from the floor and leave it alone" {
  set_time_limit(120s)
  (width, height) = each((800, 360), (740, 360), (667, 375), (568, 320))
  tab = open_window(width, height, has_touch: true)
  tab.scroll_by(css("h1"), 0.0, 150.0)
  wait(1s)
  for target in ["Undo", "Play", "C in bar 1, beat 1", "Undo"] {
    expect can_swipe_to(tab, target, height)
  }

  expect tab.is_visible("3 clunks") and tab.is_disabled("Undo")
  floor = css("#floor")
  tab.finger_down(floor, 46.0, 166.0)
  tab.finger_move(floor, 166.0, 106.0)
  tab.finger_up()
  expect is_at(tab, ".robot", 2, 1)

  tab.finger_down(floor, 406.0, 106.0)
  tab.finger_move(floor, 406.0, 226.0)
  tab.finger_up()
  expect [1, 2, 3].all(row => is_at(tab, ".crate", 6, row))
}

test "the score stays under the finger as notes and advice come and go" {
  set_time_limit(120s)
  (width, height, has_touch) = each(
    (834, 1194, true),
    (1024, 768, true),
    (1366, 768, true),
    (390, 800, true),
    (900, 700, false),
    (1366, 650, false),
  )

  tab = open_window(width, height, has_touch: has_touch)
  tab.click("Your tune")
  tab.scroll_by(css("h1"), 0.0, 2000.0)
  wait(1s)
  spot = tab.bounding_box(css("#cell-0-c"))
  for (pitch, chord) in [
    ("c", "C"), ("c", ""), ("c", "C"), ("e", "EC"), ("g", "GEC"), ("g", "EC"),
  ] {
    cell = css("#cell-0-{pitch}")
    if has_touch { tab.tap(cell) } else { tab.click(cell) }
    expect tab.bounding_box(css("#cell-0-c")) == spot
    wait(1s)
    expect tab.bounding_box(css("#cell-0-c")) == spot
    expect tab.texts(css(".cell[aria-pressed=true]")).join("") == chord
    expect (tab.count(css(".remedies button")) > 0) == (chord == "GEC")
  }
}

test "typing follows the score sideways, but doesn't scroll to a row that's out of the window" {
  set_time_limit(120s)
  tab = open_window(390, 500)
  tab.set_reduced_motion(true)
  tab.scroll_by(css("h1"), 0.0, tab.bounding_box(css("#cell-0-a")).y - 500.0)
  wait(1s)
  tab.click("E′ in bar 4, beat 1")
  top = tab.bounding_box(css("#score")).y
  for _ in 0..6 { tab.press("c") }
  wait(1s)
  expect tab.bounding_box(css("#score")).y == top
  expect tab.is_focused(css("#cell-18-c"))
  box = tab.bounding_box(css("#cell-18-c"))
  expect box.y > 500.0 and 50.0 < box.x < 390.0 - box.width
}
