// Playing, pausing and jumping by the ruler, and what's drawn meanwhile.
import test_tabs { css, open_tab, role, wait }
import ./driver { FakeSpeaker, heard, is_at, point_at, spot, start_drag, two_errands }
import ./sound/speaker { Speaker }

with test_tabs, Speaker = FakeSpeaker {}

test "the robots load the hammers during the count-in, and the first note rings at one" {
  tab = open_tab("/")
  expect tab.texts(role(:timer)) == ["Ready"]
  tab.click("Play")
  wait(1500ms)
  expect tab.texts(role(:timer)) == ["Music in 3…"] and tab.count(css(".ripple")) == 0
  wait(2600ms)
  expect tab.texts(role(:timer)) == ["Bar 1 of 8"]
  expect is_at(tab, ".chime[data-pitch=e]", 4, 3) and is_at(tab, ".ripple", 4, 3)
}

test "Pause holds the show, and Rewind puts everything back" {
  tab = open_tab("/")
  tab.click("Play")
  wait(7s)
  tab.click("Pause")
  wait(20s)
  expect tab.texts(role(:timer)) == ["Bar 2 of 8"]
  tab.click("Rewind")
  expect tab.texts(role(:timer)) == ["Ready"] and is_at(tab, ".chime[data-pitch=g]", 10, 0)
}

test "the show ends with the robots at their docks, and Play starts it again" {
  tab = open_tab("/")
  tab.set_frame_rate(10)
  tab.click("Play")
  wait(30s)
  expect tab.texts(role(:timer)) == ["Finished"]
  expect is_at(tab, ".robot", 0, 2) and is_at(tab, ".robot", 12, 3)
  tab.click("Play")
  wait(500ms)
  expect tab.texts(role(:timer)) == ["Music in 4…"]
}

test "a hidden tab takes up where it left off" {
  tab = open_tab("/")
  tab.click("Play")
  wait(5s)
  tab.hide()
  wait(1m)
  tab.show()
  wait(100ms)
  expect tab.texts(role(:timer)) == ["Bar 1 of 8"]
}

test "Space plays without erasing the note that has the focus, and the brackets step" {
  tab = open_tab("/")
  tab.press_in("E in bar 1, beat 1", "space")
  expect tab.is_visible("Pause") and tab.is_visible("27 of 30 delivered")
  for key in ["space", "[", "]", "]", "]", "["] { tab.press(key) }
  expect tab.texts(css(".now [aria-pressed=true]")) == ["F"]
  tab.press("r")
  expect tab.texts(role(:timer)) == ["Ready"]
  tab.press("?")
  expect tab.is_visible(role(:dialog, "How it works"))
}

test "playing ends a drag, so that the plan can't change under the robots" {
  tab = open_tab("/")
  start_drag(tab, (2, 0), (9, 0))
  tab.press("space")
  point_at(tab, 9, 4)
  tab.pointer_up()
  expect tab.is_visible("Pause") and is_at(tab, ".shelf[data-pitch=c]", 9, 0)
}

test "jumping to a beat puts down what's held, where it is" {
  tab = open_tab("/")
  tab.focus(css("#floor"))
  for key in ["right", "right", "enter", "down", "]", "down"] { tab.press(key) }
  expect tab.texts(role(:timer)) == ["Bar 1 of 8"] and is_at(tab, ".shelf[data-pitch=c]", 2, 1)
}

test "the robots, threads and mallets are drawn where the plan has them" {
  tab = open_tab(two_errands)
  tab.click("Play")

  // In the fifth tick the first robot is hanging its chime, and the second is already home.
  wait(750ms)
  expect is_at(tab, ".robot", 3, 1) and is_at(tab, ".robot", 8, 1)
  expect tab.attribute(css(".underway .taut"), "data-pitch") == "c"

  tab.click("Pause")
  for (beat, column) in [(1, 4), (2, 10)] {
    tab.click("Go to bar 1, beat {beat}")
    striking = tab.attribute(css(".mallet[transform*='rotate(0.0']"), "transform") else ""
    expect striking.starts_with(spot(column, 1))
  }
}

test "picking something up stops the show" {
  tab = open_tab("/")
  tab.click("Play")
  wait(500ms)
  start_drag(tab, (2, 0), (9, 0))
  expect tab.texts(role(:timer)) == ["Ready"]
}

test "Play asks for sound during the click, when the browser allows it" {
  open_tab("/").click("Play")
  expect Speaker.wake.calls.size == 1
}

test "a change during the show stops it and goes back to the top" {
  tab = open_tab("/")
  tab.click("Play")
  wait(5s)
  tab.click("Remove a robot")
  wait(5s)
  expect tab.texts(role(:timer)) == ["Ready"] and heard() == "EE"
}

test "the ruler jumps to a beat, and the show goes on from there" {
  tab = open_tab("/")
  tab.click("Go to bar 2, beat 2")
  expect tab.texts(css(".now [aria-pressed=true]")) == ["F"] and heard() == "F"
  tab.click("Play")
  wait(1500ms)
  expect heard() == "FED"
}
