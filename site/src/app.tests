import test_tabs { BrowserTab, css, open_tab, wait }
import ./driver { is_at, open_window }
import ./rules/samples { studio }
import ./rules/songbook { Piece }

with test_tabs

test "the first screen shows the warehouse for Ode to Joy" {
  tab = open_tab("/")
  expect [".shelf", ".chime", ".hammer", ".robot", ".crate"].map(it => tab.count(css(it)))
    == [10, 10, 2, 2, 4]
  expect is_at(tab, ".shelf[data-pitch=d]", 4, 0) and is_at(tab, ".chime[data-pitch=d]", 4, 0)
  expect is_at(tab, ".robot", 0, 2) and is_at(tab, ".robot", 12, 3)
  expect is_at(tab, ".hammer", 4, 3) and is_at(tab, ".hammer", 8, 3)
}

test "the page fits a phone, a tablet and a laptop" {
  tab = open_tab("/")
  tab.click("Twinkle")
  for width in [360, 850, 1280] {
    tab.resize(width, 800)
    expect not tab.overflows_horizontally(css("html"))
  }
}

test "the settings fit their panel, with a mouse or a touch screen" {
  set_time_limit(120s)
  tab = open_window(320, 800, has_touch: each(false, true))
  for (width, height) in [(320, 800), (360, 800), (390, 800), (850, 800), (1366, 650)] {
    tab.resize(width, height)
    expect not tab.overflows_horizontally(css(".settings, .timing, .stepper"))
    box = tab.bounding_box(css(".swing"))
    expect box.x >= 0.0 and box.x + box.width <= F64(width)
  }
}

fn shows_whole_tab(tab: BrowserTab, title: Str) -> Bool {
  (row, box) = (tab.bounding_box(css("nav")), tab.bounding_box(css("[role=tab]", showing: title)))
  row.x - 0.5 <= box.x and box.x + box.width <= row.x + row.width + 0.5
}

test "on a phone, a link's tab and the Swing switch show, also after a reload" {
  set_time_limit(120s)
  link = "/#{studio}-CGCGCGCG-6"
  address = each(link, "/")
  tab = open_window(390, 800, has_touch: each(false, true), address: address)
  if address != link {
    expect shows_whole_tab(tab, "Ode to Joy") and not shows_whole_tab(tab, "Your tune")
    tab.visit(link)
  }

  expect shows_whole_tab(tab, "Your tune")
  tab.reload()
  expect shows_whole_tab(tab, "Your tune")
  box = tab.bounding_box("Swing")
  expect box.x >= 0.0 and box.x + box.width <= 390.0 and not tab.overflows_horizontally(css("html"))
}

test "a link brings back a tab that was open but scrolled away" {
  tab = open_tab("/")
  tab.resize(390, 800)
  tab.click("Your tune")
  tab.scroll_by(css("[role=tablist]"), -400.0, 0.0)
  wait(1s)
  expect not shows_whole_tab(tab, "Your tune")
  tab.visit("/#{studio}-CGCG-6")
  expect shows_whole_tab(tab, "Your tune")
}

test "the open tab stays in view as the window narrows, and the page isn't scrolled for it" {
  tab = open_tab("/")
  tab.click("Your tune")
  tab.resize(500, 400)
  tab.scroll_by(css(".stage"), 0.0, 200.0)
  wait(1s)
  top = tab.bounding_box(css("nav")).y
  tab.resize(390, 400)
  expect shows_whole_tab(tab, "Your tune")
  expect top < -100.0 and tab.bounding_box(css("nav")).y < -100.0
  tab.fire_event("Ode to Joy", "click")
  expect shows_whole_tab(tab, "Ode to Joy")
}

test "on a phone, a clunk scrolls into view before it's reached" {
  set_time_limit(120s)
  tab = open_tab("/")
  tab.resize(390, 800)
  tab.set_reduced_motion(true)
  tab.set_frame_rate(10)
  tab.click("Play")

  // That's three beats before the clunk that begins bar 7.
  wait(18s)
  mark = tab.bounding_box("C in bar 7, beat 1, a clunk")
  expect 50.0 < mark.x < 350.0
}

test "the page survives aimless use" {
  set_time_limit(120s)
  open_tab("/").run_random_steps(60)
}

test "in a window of 1366 by 650, the floor, Play and all ten rows show without scrolling" {
  set_time_limit(120s)
  tab = open_tab("/")
  tab.resize(1366, 650)
  is_swung = each(false, true)
  for piece in Piece.all {
    tab.click(piece.title)
    if is_swung { tab.click("Swing") }
    wait(1s)
    for target in [
      "#floor",
      ".play",
      ".swing",
      "#cell-0-high_e",
      ".beat:last-child .cell:last-child",
      ".report",
    ] {
      box = tab.bounding_box(css(target))
      expect box.x >= 0.0 and box.x + box.width <= 1366.0
      expect box.y >= 0.0 and box.y + box.height <= 650.0
    }

    expect tab.bounding_box(css("#floor")).width > 500.0
  }
}
