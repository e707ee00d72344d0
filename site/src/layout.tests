// What fits in a window, what scrolls, and what keeps still. test/layout.mjs tries more windows.
import test_tabs { BrowserTab, css, open_tab, wait }
import ./driver { is_at, open_window }
import ./rules/samples { studio }
import ./rules/songbook { Piece }

with test_tabs

fn shows_whole_tab(tab: BrowserTab, title: Str) -> Bool {
  (row, box) = (tab.bounding_box(css("nav")), tab.bounding_box(css("[role=tab]", showing: title)))
  row.x - 0.5 <= box.x and box.x + box.width <= row.x + row.width + 0.5
}

// The finger starts 39 pixels in from the window's left edge, and 160 down.
fn swipe(tab: BrowserTab, distance: F64) {
  page = css("body")
  y = 160.0 - tab.bounding_box(page).y
  tab.finger_down(page, 39.0, y)
  tab.finger_move(page, 39.0, y + distance)
  tab.finger_up()
  wait(1s)
}

fn can_swipe_to(tab: BrowserTab, target: Str, window_height: Int) -> Bool {
  for _ in 0..15 {
    box = tab.bounding_box(target)
    if 0.0 <= box.y <= F64(window_height) - box.height { return true }
    swipe(tab, if box.y < 0.0 { 120.0 } else { -120.0 })
  }

  false
}

test "the page fits a phone, a tablet and a laptop" {
  tab = open_tab("/")
  tab.click("Twinkle")
  for width in [360, 850, 1280] {
    tab.resize(width, 800)
    expect not tab.overflows_horizontally(css("html"))
  }
}

test "the settings fit their panel, with a mouse or a touch screen" {
  set_time_limit(120s)
  tab = open_window(320, 800, has_touch: each(false, true))
  for (width, height) in [(320, 800), (360, 800), (390, 800), (850, 800), (1366, 650)] {
    tab.resize(width, height)
    expect not tab.overflows_horizontally(css(".settings, .timing, .stepper"))
    box = tab.bounding_box(css(".swing"))
    expect box.x >= 0.0 and box.x + box.width <= F64(width)
  }
}

test "in a window of 1366 by 650, the floor, Play and all ten rows show without scrolling" {
  set_time_limit(120s)
  tab = open_tab("/")
  tab.resize(1366, 650)
  is_swung = each(false, true)
  for piece in Piece.all {
    tab.click(piece.title)
    if is_swung { tab.click("Swing") }
    wait(1s)
    for target in [
      "#floor",
      ".play",
      ".swing",
      "#cell-0-high_e",
      ".beat:last-child .cell:last-child",
      ".report",
    ] {
      box = tab.bounding_box(css(target))
      expect box.x >= 0.0 and box.x + box.width <= 1366.0
      expect box.y >= 0.0 and box.y + box.height <= 650.0
    }

    expect tab.bounding_box(css("#floor")).width > 500.0
  }
}

test "on a phone, a link's tab and the Swing switch show, also after a reload" {
  set_time_limit(120s)
  link = "/#{studio}-CGCGCGCG-6"
  address = each(link, "/")
  tab = open_window(390, 800, has_touch: each(false, true), address: address)
  if address != link {
    expect shows_whole_tab(tab, "Ode to Joy") and not shows_whole_tab(tab, "Your tune")
    tab.visit(link)
  }

  expect shows_whole_tab(tab, "Your tune")
  tab.reload()
  expect shows_whole_tab(tab, "Your tune")
  box = tab.bounding_box("Swing")
  expect box.x >= 0.0 and box.x + box.width <= 390.0 and not tab.overflows_horizontally(css("html"))
}

test "a link brings back a tab that was open but scrolled away" {
  tab = open_tab("/")
  tab.resize(390, 800)
  tab.click("Your tune")
  tab.scroll_by(css("[role=tablist]"), -400.0, 0.0)
  wait(1s)
  expect not shows_whole_tab(tab, "Your tune")
  tab.visit("/#{studio}-CGCG-6")
  expect shows_whole_tab(tab, "Your tune")
}

test "the open tab stays in view as the window narrows, and the page isn't scrolled for it" {
  tab = open_tab("/")
  tab.click("Your tune")
  tab.resize(500, 400)
  tab.scroll_by(css(".stage"), 0.0, 200.0)
  wait(1s)
  top = tab.bounding_box(css("nav")).y
  tab.resize(390, 400)
  expect shows_whole_tab(tab, "Your tune")
  expect top < -100.0 and tab.bounding_box(css("nav")).y < -100.0
  tab.fire_event("Ode to Joy", "click")
  expect shows_whole_tab(tab, "Ode to Joy")
}

test "a new star brings back its tab, if that was scrolled away" {
  tab = open_window(390, 800)
  tab.scroll_by(css("[role=tablist]"), 400.0, 0.0)
  wait(1s)
  expect not shows_whole_tab(tab, "Ode to Joy")
  tab.focus(css("#floor"))
  for key in ["right", "right", "enter"] { tab.press(key) }
  for _ in 0..7 { tab.press("right") }
  tab.press("enter")
  expect tab.count(css(".star")) == 1 and shows_whole_tab(tab, "Ode to Joy")
}

test "on a phone, a clunk scrolls into view before it's reached" {
  set_time_limit(120s)
  tab = open_tab("/")
  tab.resize(390, 800)
  tab.set_reduced_motion(true)
  tab.set_frame_rate(10)
  tab.click("Play")

  // That's three beats before the clunk that begins bar 7.
  wait(18s)
  mark = tab.bounding_box("C in bar 7, beat 1, a clunk")
  expect 50.0 < mark.x < 350.0
}

test "on a phone that's held sideways, swipes get away from the floor and leave it alone" {
  set_time_limit(120s)
  (width, height) = each((800, 360), (740, 360), (667, 375), (568, 320))
  tab = open_window(width, height, has_touch: true)
  tab.scroll_by(css("h1"), 0.0, 150.0)
  wait(1s)
  for target in ["Undo", "Play", "C in bar 1, beat 1", "Undo"] {
    expect can_swipe_to(tab, target, height)
  }

  expect tab.is_visible("3 clunks") and tab.is_disabled("Undo")
  floor = css("#floor")
  tab.finger_down(floor, 46.0, 166.0)
  tab.finger_move(floor, 166.0, 106.0)
  tab.finger_up()
  expect is_at(tab, ".robot", 2, 1)

  tab.finger_down(floor, 406.0, 106.0)
  tab.finger_move(floor, 406.0, 226.0)
  tab.finger_up()
  expect [1, 2, 3].all(row => is_at(tab, ".crate", 6, row))
}

test "the score stays under the finger as notes and advice come and go" {
  set_time_limit(120s)
  (width, height, has_touch) = each(
    (834, 1194, true),
    (1024, 768, true),
    (1366, 768, true),
    (390, 800, true),
    (900, 700, false),
    (1366, 650, false),
  )

  tab = open_window(width, height, has_touch: has_touch)
  tab.click("Your tune")
  tab.scroll_by(css("h1"), 0.0, 2000.0)
  wait(1s)
  spot = tab.bounding_box(css("#cell-0-c"))
  for (pitch, chord) in [
    ("c", "C"), ("c", ""), ("c", "C"), ("e", "EC"), ("g", "GEC"), ("g", "EC"),
  ] {
    cell = css("#cell-0-{pitch}")
    if has_touch { tab.tap(cell) } else { tab.click(cell) }
    expect tab.bounding_box(css("#cell-0-c")) == spot
    wait(1s)
    expect tab.bounding_box(css("#cell-0-c")) == spot
    expect tab.texts(css(".cell[aria-pressed=true]")).join("") == chord
    expect (tab.count(css(".remedies button")) > 0) == (chord == "GEC")
  }
}

test "typing follows the score sideways, but doesn't scroll to a row that's out of the window" {
  set_time_limit(120s)
  tab = open_window(390, 500)
  tab.set_reduced_motion(true)
  tab.scroll_by(css("h1"), 0.0, tab.bounding_box(css("#cell-0-a")).y - 500.0)
  wait(1s)
  tab.click("E′ in bar 4, beat 1")
  top = tab.bounding_box(css("#score")).y
  for _ in 0..6 { tab.press("c") }
  wait(1s)
  expect tab.bounding_box(css("#score")).y == top
  expect tab.is_focused(css("#cell-18-c"))
  box = tab.bounding_box(css("#cell-18-c"))
  expect box.y > 500.0 and 50.0 < box.x < 390.0 - box.width
}
