// The songs' challenges, and the stars for meeting them.
import test_tabs { BrowserTab, css, open_blank_tab, open_tab }
import ./driver { FakeSpeaker, Settings, drag, settings_in }
import ./rules/songbook { Piece }
import ./sound/speaker { Speaker }

with test_tabs, Speaker = FakeSpeaker {}

// Opens the page with this floor and tempo as the draft of Ode to Joy.
fn open_ode(floor: Str, pace: Int) -> BrowserTab {
  code = "{floor}-{Piece.ode.original().tune.letters()}-{pace}"
  tab = open_blank_tab()
  tab.store(:local, "workshop", `{"drafts":[["ode","` + code + `"]]}`)
  tab.visit("/")
  tab
}

test "a better floor earns a lasting star, and another robot doesn't" {
  tab = open_tab("/")
  tab.click("Add a robot")
  expect tab.count(css(".star, .met")) == 0
  expect tab.has_text(css(".challenge"), "at tempo 90 with 2 robots and 2 hammers")
  tab.click("Remove a robot")
  drag(tab, (2, 0), (9, 0))
  expect tab.texts(css(".challenge"))
    == ["Challenge met! This floor rings the song at tempo 90 with 2 robots and 2 hammers."]
  tab.click("Remove a robot")
  tab.reload()
  expect tab.count(css(".star")) == 1 and tab.count(css(".met")) == 0
}

test "two moves win the sixth song's star" {
  tab = open_tab("/")
  tab.click("Jingle Bells")
  drag(tab, (12, 2), (5, 4))
  expect tab.count(css(".star")) == 0
  drag(tab, (0, 4), (11, 2))
  expect tab.count(css(".star")) == 1 and tab.is_visible("Every note rings")
}

test "swing takes away Challenge met! until it's turned off, but leaves the star" {
  tab = open_tab("/")
  drag(tab, (2, 0), (9, 0))
  expect tab.has_text(css(".challenge"), "Challenge met!")
  tab.click("Swing")
  expect not tab.has_text(css(".challenge"), "Challenge met!") and tab.count(css(".star")) == 1
  tab.click("Swing")
  expect tab.has_text(css(".challenge"), "Challenge met!")
}

test "a swung song wins no star, though every note rings, and the page says why" {
  tab = open_tab("/")
  tab.click("Swing")
  drag(tab, (2, 0), (9, 0))
  expect tab.is_visible("Every note rings") and tab.count(css(".star, .met")) == 0
  expect tab.has_text(css(".challenge"), "Swing has to be off.")
  tab.click("Swing")
  expect tab.count(css(".star")) == 1
}

test "a floor isn't said to ring the song at a tempo at which it clunks" {
  floor =
    ".x.xA..x.....B..........D.H..C......R.....H..F....G...x...........c.R.d.e................E."
  tab = open_ode(floor, 3)
  expect tab.has_text(css(".challenge.met"), "at tempo 120")
  tab.click("Slower")
  expect settings_in(tab).tempo == 90 and tab.is_visible("1 clunk")
}

test "however a challenge is met, the page names the settings that met it" {
  floor =
    ".x.x.F.C.....d...H..H.....x......G.R......A..D.......E.......c....B.x..R...............e..."
  tab = open_ode(floor, 4)
  tab.click(each("Faster", "Remove a robot", "Remove a hammer"))
  Settings { tempo, robots, hammers, .. } = settings_in(tab)
  named = tab.texts(css(".challenge.met"))[0].words().list().filter(it => it.to_int() is not none)
  expect named.join(" ") == "{tempo} {robots} {hammers}"
}
