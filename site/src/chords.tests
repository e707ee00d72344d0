// Writing chords, and how they're marked and heard.
import test_tabs { BrowserTab, css, open_tab, role, wait }
import ./driver { FakeSpeaker, heard, score }
import ./rules/songbook { Piece }
import ./sound/speaker { Speaker }

with test_tabs, Speaker = FakeSpeaker {}

// Clicks these notes on the first beat of a blank tune.
fn open_with(labels: Str) -> BrowserTab {
  tab = open_tab("/")
  tab.set_frame_rate(10)
  tab.click("Your tune")
  for label in labels.words() { click_note(tab, label) }
  tab
}

fn click_note(tab: BrowserTab, label: Str) {
  tab.click(css(".beat:first-child .cell[aria-label^='{label} ']"))
}

fn first_beat(tab: BrowserTab) -> Text {
  tab.texts(css(".beat:first-child [aria-pressed=true]")).join(" ")
}

test "a triad on two hammers loses its lowest note, until it's given a third" {
  tab = open_with("C E G")
  expect tab.texts(css(".verdict > *")) == ["1 clunk", "2 of 3 delivered"]
  expect tab.texts(css(".clunk")) == ["C"] and tab.texts(css(".harmony")) == ["E", "C"]
  expect tab.texts(css(".misses li")) == ["C bar 1, beat 1 Every hammer is taken"]
  expect heard() == "C(EC)(GEx)"
  tab.click("Play")
  wait(5s)
  expect heard() == "C(EC)(GEx)(GEx)"
  tab.click("Pause")
  wait(1s)
  tab.click("+1 hammer no clunks left")
  tab.click("Go to bar 1, beat 1")
  expect tab.is_visible("3 of 3 delivered") and heard().ends_with("(GEC)")
  expect tab.count(css(".ripple")) == 3
}

test "two missed notes are listed from high to low, and sound one clunk" {
  tab = open_with("C E G C′")
  expect score(tab).starts_with("(C′Gxx).") and heard().ends_with("(C′Gx)")
  expect tab.texts(css(".misses b")) == ["E", "C"] and tab.texts(css(".tally")) == ["1", "1"]
  expect tab.texts(css(".verdict > *")) == ["2 clunks", "2 of 4 delivered"]
}

test "a fifth note is refused, and that's no change" {
  tab = open_with("C E G C′")
  (saved, sounded) = (tab.stored(:local, "workshop"), heard())
  tab.click("Play")
  wait(1500ms)
  if each(true, false) {
    click_note(tab, "E′")
  } else {
    tab.press_in("E′ in bar 1, beat 1", "enter")
  }

  expect tab.is_visible("A chord has at most four notes") and first_beat(tab) == "C′ G E C"
  expect tab.is_visible("Pause") and tab.texts(role(:timer)) == ["Music in 3…"]
  expect tab.stored(:local, "workshop") == saved and heard() == sounded
  tab.click("Undo")
  expect first_beat(tab) == "G E C"
}

test "a letter replaces a whole chord, Backspace or Delete empties it, and Undo brings it back" {
  tab = open_with("C E G")
  (key, left, focused) = each(
    ("d", "D", "D in bar 1, beat 2"),
    ("backspace", "", "G in bar 1, beat 1"),
    ("delete", "", "G in bar 1, beat 1"),
  )
  tab.press(key)
  expect first_beat(tab) == left and tab.is_focused(focused)
  tab.click("Undo")
  expect first_beat(tab) == "G E C"
}

test "erasing a chord's melody leaves the rest, with the next note as the melody" {
  tab = open_with("C E G G")
  expect first_beat(tab) == "E C" and tab.texts(css(".harmony")) == ["C"]
  expect heard().ends_with("(GEx)(EC)")
}

test "chords last through a reload, and are counted by their notes" {
  floor = Piece.own.original().floor.letters().replace(".H.H..", "H.H.H.")
  tab = open_tab("/#{floor}-(CEG).(CFA).(DGB).(EGc).-6")
  if each(false, true) { tab.reload() }
  expect score(tab) == "(GEC).(AFC).(BGD).(C′GE)." and tab.is_visible("12 of 12 delivered")
  for button in ["More", "Clear the notes"] { tab.click(button) }
  expect tab.is_visible("This will erase its 12 notes.")
}

test "the help explains chords" {
  tab = open_tab("/")
  tab.click("Help")
  expect tab.has_text(css(".help"), "Click up to four notes on one beat to make a chord.")
}
