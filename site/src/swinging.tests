import test_tabs { BrowserTab, css, open_tab, wait }
import ./driver { FakeSpeaker, heard, studio, walled_g }
import ./sound/speaker { Speaker }

with test_tabs, Speaker = FakeSpeaker {}

// Plays from the start, and gives each sound with the sixths of a second since the first beat. The
// score's highlight has to move just when a beat sounds, or comes to a rest.
fn timeline(tab: BrowserTab) -> Text {
  var events = List<Text>(), so_far = heard(), beat = 0, waited_ms = 0
  beats = tab.count(css(".beat"))
  tab.click("Play")
  for sixths in 0..=7 * beats {
    // This is the middle of the tick.
    until_ms = 4080 + sixths * 1000 / 6
    wait(Duration.from_ms(until_ms - waited_ms))
    waited_ms = until_ms
    sounds = heard()[so_far.size..].utf8_lossy()
    so_far = heard()
    if tab.count(css(".now #ruler-{beat}")) == 1 {
      events.push("{if sounds.is_empty() { "." } else { sounds }}@{sixths}")
      beat += 1
    } else {
      expect sounds.is_empty()
      expect beat == beats or tab.count(css(".now #ruler-{beat - 1}")) == 1
    }
  }

  events.join(" ")
}

test "a swung link's second and fourth beats come late, with their chords and their clunks" {
  (code, tempo, events) = each(
    ("{studio}-CGCG-4s", "90", "C@0 G@5 C@8 G@13"),
    ("{studio}-(CG)(CG).(CG)-5s", "72", "(GC)@0 (GC)@7 .@10 (GC)@17"),
    ("{walled_g}-CGC.-6s", "60", "C@0 x@8 C@12 .@20"),
  )

  tab = open_tab("/#{code}")
  expect tab.texts(css(".stepper b"))[0] == tempo and timeline(tab) == events
}

test "the keys step through a swung tune a beat at a time" {
  tab = open_tab("/#{studio}-CDEF-12s")
  for key in ["]", "]", "]", "]", "[", "[", "["] { tab.press(key) }
  expect heard() == "CDEFEDC"
}
