// The Swing switch, and when swung notes are heard.
import test_tabs { BrowserTab, css, open_tab, role, wait }
import ./driver { FakeSpeaker, design_in, heard, is_at, settings_in }
import ./rules/samples { studio, walled_g }
import ./sound/speaker { Speaker }

with test_tabs, Speaker = FakeSpeaker {}

// Plays from the start, and gives each sound with the sixths of a second since the first beat. The
// score's highlight has to move just when a beat sounds, or comes to a rest.
fn timeline(tab: BrowserTab) -> Text {
  var events = List<Text>(), so_far = heard(), beat = 0, waited_ms = 0
  beats = tab.count(css(".beat"))
  tab.click("Play")
  for sixths in 0..=7 * beats {
    // This is the middle of the tick.
    until_ms = 4080 + sixths * 1000 / 6
    wait(Duration.from_ms(until_ms - waited_ms))
    waited_ms = until_ms
    sounds = heard()[so_far.size..].utf8_lossy()
    so_far = heard()
    if tab.count(css(".now #ruler-{beat}")) == 1 {
      events.push("{if sounds.is_empty() { "." } else { sounds }}@{sixths}")
      beat += 1
    } else {
      expect sounds.is_empty()
      expect beat == beats or tab.count(css(".now #ruler-{beat - 1}")) == 1
    }
  }

  events.join(" ")
}

test "the switch moves the second and fourth beats, and ends the link in s" {
  set_time_limit(120s)
  tab = open_tab("/#{studio}-CGCGCGCG-6")
  expect not tab.is_checked(role(:switch, "Swing"))
  expect timeline(tab) == "C@0 G@6 C@12 G@18 C@24 G@30 C@36 G@42"
  tab.click("Swing")
  expect settings_in(tab).tempo == 60 and tab.texts(role(:timer)) == ["Ready"]
  expect timeline(tab) == "C@0 G@8 C@12 G@20 C@24 G@32 C@36 G@44"
  tab.click("Copy a link")
  expect (tab.copied() else "").ends_with("#{studio}-CGCGCGCG-6s")
}

test "a swung link's second and fourth beats come late, with their chords and their clunks" {
  set_time_limit(120s)
  (code, tempo, events) = each(
    ("{studio}-CGCG-4s", 90, "C@0 G@5 C@8 G@13"),
    ("{studio}-(CG)(CG).(CG)-5s", 72, "(GC)@0 (GC)@7 .@10 (GC)@17"),
    ("{walled_g}-CGC.-6s", 60, "C@0 x@8 C@12 .@20"),
  )

  tab = open_tab("/#{code}")
  expect settings_in(tab).tempo == tempo and timeline(tab) == events
}

test "the keys step through a swung tune a beat at a time" {
  tab = open_tab("/#{studio}-CDEF-12s")
  for key in ["]", "]", "]", "]", "[", "[", "["] { tab.press(key) }
  expect heard() == "CDEFEDC"
}

test "swing is one step of Undo, outlasts the notes and a reload, and belongs to its piece" {
  tab = open_tab("/#{studio}-CGCG-6")
  tab.press("s")
  expect tab.is_checked("Swing")
  tab.click("Undo")
  expect not tab.is_checked("Swing") and design_in(tab).code() == "{studio}-CGCG-6"
  tab.click("Redo")
  expect tab.is_checked("Swing")
  for button in ["More", "Clear the notes", "Clear"] { tab.click(button) }
  expect tab.is_checked("Swing")
  tab.reload()
  expect tab.is_checked("Swing") and design_in(tab).code() == "{studio}-....-6s"
  tab.click("Ode to Joy")
  expect not tab.is_checked("Swing")
}

test "starting over names swing alone, and turns it off" {
  tab = open_tab("/")
  for button in ["Swing", "More", "Start this piece over"] { tab.click(button) }
  expect tab.has_text(css("dialog"), "You'll lose your changes to its swing.")
  tab.click("Start over")
  expect not tab.is_checked("Swing") and tab.is_visible("3 clunks")
}

test "with the focus on the switch, S and Enter work it, and Space plays" {
  tab = open_tab("/")

  // Asking about layout moves the test to Chromium, where Space would tick a checkbox.
  expect tab.bounding_box("Swing").width > 0.0
  tab.click("Swing")
  tab.press("space")
  expect tab.is_checked("Swing") and tab.is_visible("Pause")
  tab.press(each("s", "enter"))
  expect not tab.is_checked("Swing") and tab.texts(role(:timer)) == ["Ready"]
  tab.press("ctrl+z")
  expect tab.is_checked("Swing")
}

test "S writes no note in the score, and swings just once while it's held" {
  tab = open_tab("/#{studio}-CGCG-6")
  tab.focus("C in bar 1, beat 1")
  tab.key_down("s")
  tab.key_repeat("s")
  expect design_in(tab).code() == "{studio}-CGCG-6s"
}

test "S puts down what's held, and Undo then takes back only the swing" {
  tab = open_tab("/")
  tab.focus(css("#floor"))
  for key in ["right", "right", "enter", "down", "s", "ctrl+z"] { tab.press(key) }
  expect not tab.is_checked("Swing") and is_at(tab, ".shelf[data-pitch=c]", 2, 1)
}

test "the help explains swing, and lists its key" {
  tab = open_tab("/")
  tab.click("Help")
  expect tab.has_text(css(".help"), "second and fourth beats of each bar late")
  expect tab.texts(css(".help dl > div")).has("Swing S")
}
