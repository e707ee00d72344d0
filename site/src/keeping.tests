import test_tabs { BrowserTab, css, open_blank_tab, open_tab, role, wait }
import ./driver { FakeSpeaker, Settings, drag, score, settings_in }
import ./rules/songbook { Piece }
import ./sound/speaker { Speaker }

with test_tabs, Speaker = FakeSpeaker {}

test "each piece keeps its own changes, through a reload" {
  tab = open_tab("/")
  tab.click("Add a robot")
  tab.click("Your tune")
  expect tab.is_visible("Nothing to deliver") and tab.count(css(".challenge")) == 0
  tab.click("G in bar 1, beat 2")
  tab.reload()
  expect score(tab) == ".G.............."
  tab.click("Ode to Joy")
  expect settings_in(tab) == Settings { tempo: 90, robots: 3, bars: 8, hammers: 2 }
}

test "a better floor earns a lasting star, and another robot doesn't" {
  tab = open_tab("/")
  tab.click("Add a robot")
  expect tab.count(css(".star, .met")) == 0
  expect tab.has_text(css(".challenge"), "at tempo 90 with 2 robots and 2 hammers")
  tab.click("Remove a robot")
  drag(tab, (2, 0), (9, 0))
  expect tab.texts(css(".challenge"))
    == ["Challenge met! This floor rings the song at tempo 90 with 2 robots and 2 hammers."]
  tab.click("Remove a robot")
  tab.reload()
  expect tab.count(css(".star")) == 1 and tab.count(css(".met")) == 0
}

test "swing takes away Challenge met! until it's turned off, but leaves the star" {
  tab = open_tab("/")
  drag(tab, (2, 0), (9, 0))
  expect tab.has_text(css(".challenge"), "Challenge met!")
  tab.click("Swing")
  expect not tab.has_text(css(".challenge"), "Challenge met!") and tab.count(css(".star")) == 1
  tab.click("Swing")
  expect tab.has_text(css(".challenge"), "Challenge met!")
}

test "a swung song wins no star, though every note rings, and the page says why" {
  tab = open_tab("/")
  tab.click("Swing")
  drag(tab, (2, 0), (9, 0))
  expect tab.is_visible("Every note rings") and tab.count(css(".star, .met")) == 0
  expect tab.has_text(css(".challenge"), "Swing has to be off.")
  tab.click("Swing")
  expect tab.count(css(".star")) == 1
}

// Opens the page with this floor and tempo as the draft of Ode to Joy.
fn open_ode(floor: Str, pace: Int) -> BrowserTab {
  code = "{floor}-{Piece.ode.original().tune.letters()}-{pace}"
  tab = open_blank_tab()
  tab.store(:local, "workshop", `{"drafts":[["ode","` + code + `"]]}`)
  tab.visit("/")
  tab
}

test "a floor isn't said to ring the song at a tempo at which it clunks" {
  floor =
    ".x.xA..x.....B..........D.H..C......R.....H..F....G...x...........c.R.d.e................E."
  tab = open_ode(floor, 3)
  expect tab.has_text(css(".challenge.met"), "at tempo 120")
  tab.click("Slower")
  expect settings_in(tab).tempo == 90 and tab.is_visible("1 clunk")
}

test "however a challenge is met, the page names the settings that met it" {
  floor =
    ".x.x.F.C.....d...H..H.....x......G.R......A..D.......E.......c....B.x..R...............e..."
  tab = open_ode(floor, 4)
  tab.click(each("Faster", "Remove a robot", "Remove a hammer"))
  Settings { tempo, robots, hammers, .. } = settings_in(tab)
  named = tab.texts(css(".challenge.met"))[0].words().list().filter(it => it.to_int() is not none)
  expect named.join(" ") == "{tempo} {robots} {hammers}"
}

test "two tabs keep each other's work, and one interrupts the other only for the same piece" {
  (first, second) = (open_tab("/"), open_tab("/"))
  first.click("Play")
  second.click("Canon")
  second.click("Add a hammer")
  wait(500ms)
  expect first.texts(role(:timer)) == ["Music in 4…"]
  first.click("Canon")
  first.click("Slower")
  expect settings_in(second) == Settings { tempo: 72, robots: 2, bars: 7, hammers: 3 }
}

test "a damaged draft gives way to the original" {
  tab = open_blank_tab()
  tab.store(:local, "workshop", `{"last_opened":"canon","drafts":[["canon","RRR-CDEF-1"]]}`)
  tab.visit("/")
  expect settings_in(tab) == Settings { tempo: 90, robots: 2, bars: 7, hammers: 2 }
}

test "the page goes on working when nothing can be saved" {
  tab = open_tab("/")
  tab.set_storage_full(true)
  tab.click("Add a robot")
  tab.click("Add a robot")
  expect tab.count(css("#floor .robot")) == 4
}

// The page saved this before it had chords or a sixth song.
const saved_before_chords =
  `{"last_opened":"own","drafts":[["ode","x.C.D.E.F...x.G...........R......`
    + `..........H...H...R..........................x.A.B.c.d.e.x-EEFGGFEDCCDEEDD.EEFGGFEDCCDEDCC.-4"],`
    + `["own","xx.........xxx...D.E.F...xR..C.....G..R.....H.H.....R..A.....e..Rx...B.c.d...xxx......`
    + `...xx-.G..............-6"]],"mastered":["ode"]}`

test "older pieces and stars are kept, and the sixth song is found untouched" {
  tab = open_blank_tab()
  tab.store(:local, "workshop", saved_before_chords)
  tab.visit("/")
  expect score(tab) == ".G.............." and tab.count(css(".star")) == 1
  tab.click(css("[role=tab]:has(.star)"))
  expect tab.is_visible("30 of 30 delivered") and tab.count(css(".met")) == 1
  expect not tab.is_checked("Swing")
  for (title, verdict) in [
    ("Twinkle", "22 clunks"), ("Big Ben", "3 clunks"), ("Auld Lang Syne", "10 clunks"),
    ("Canon", "7 clunks"), ("Jingle Bells", "3 clunks"),
  ] {
    tab.click(title)
    expect tab.is_visible(verdict) and not tab.is_checked("Swing")
  }

  expect tab.is_visible("45 of 48 delivered")
}

test "two moves win the sixth song's star" {
  tab = open_tab("/")
  tab.click("Jingle Bells")
  drag(tab, (12, 2), (5, 4))
  expect tab.count(css(".star")) == 0
  drag(tab, (0, 4), (11, 2))
  expect tab.count(css(".star")) == 1 and tab.is_visible("Every note rings")
}

test "another tab hears of swing" {
  (first, second) = (open_tab("/"), open_tab("/"))
  first.click("Swing")
  expect second.is_checked("Swing")
  second.click("Swing")
  expect not first.is_checked("Swing") and first.is_disabled("Undo")
}
