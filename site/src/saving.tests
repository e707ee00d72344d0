// What's saved in the browser, and what two tabs hear of each other.
import test_tabs { css, open_blank_tab, open_tab, role, wait }
import ./driver { FakeSpeaker, Settings, score, settings_in }
import ./sound/speaker { Speaker }

with test_tabs, Speaker = FakeSpeaker {}

// The page saved this before it had chords or a sixth song.
const saved_before_chords =
  `{"last_opened":"own","drafts":[["ode","x.C.D.E.F...x.G...........R......`
    + `..........H...H...R..........................x.A.B.c.d.e.x-EEFGGFEDCCDEEDD.EEFGGFEDCCDEDCC.-4"],`
    + `["own","xx.........xxx...D.E.F...xR..C.....G..R.....H.H.....R..A.....e..Rx...B.c.d...xxx......`
    + `...xx-.G..............-6"]],"mastered":["ode"]}`

test "each piece keeps its own changes, through a reload" {
  tab = open_tab("/")
  tab.click("Add a robot")
  tab.click("Your tune")
  expect tab.is_visible("Nothing to deliver") and tab.count(css(".challenge")) == 0
  tab.click("G in bar 1, beat 2")
  tab.reload()
  expect score(tab) == ".G.............."
  tab.click("Ode to Joy")
  expect settings_in(tab) == Settings { tempo: 90, robots: 3, bars: 8, hammers: 2 }
}

test "two tabs keep each other's work, and one interrupts the other only for the same piece" {
  (first, second) = (open_tab("/"), open_tab("/"))
  first.click("Play")
  second.click("Canon")
  second.click("Add a hammer")
  wait(500ms)
  expect first.texts(role(:timer)) == ["Music in 4…"]
  first.click("Canon")
  first.click("Slower")
  expect settings_in(second) == Settings { tempo: 72, robots: 2, bars: 7, hammers: 3 }
}

test "a damaged draft gives way to the original" {
  tab = open_blank_tab()
  tab.store(:local, "workshop", `{"last_opened":"canon","drafts":[["canon","RRR-CDEF-1"]]}`)
  tab.visit("/")
  expect settings_in(tab) == Settings { tempo: 90, robots: 2, bars: 7, hammers: 2 }
}

test "the page goes on working when nothing can be saved" {
  tab = open_tab("/")
  tab.set_storage_full(true)
  tab.click("Add a robot")
  tab.click("Add a robot")
  expect tab.count(css("#floor .robot")) == 4
}

test "older pieces and stars are kept, and the sixth song is found untouched" {
  tab = open_blank_tab()
  tab.store(:local, "workshop", saved_before_chords)
  tab.visit("/")
  expect score(tab) == ".G.............." and tab.count(css(".star")) == 1
  tab.click(css("[role=tab]:has(.star)"))
  expect tab.is_visible("30 of 30 delivered") and tab.count(css(".met")) == 1
  expect not tab.is_checked("Swing")
  for (title, verdict) in [
    ("Twinkle", "22 clunks"), ("Big Ben", "3 clunks"), ("Auld Lang Syne", "10 clunks"),
    ("Canon", "7 clunks"), ("Jingle Bells", "3 clunks"),
  ] {
    tab.click(title)
    expect tab.is_visible(verdict) and not tab.is_checked("Swing")
  }

  expect tab.is_visible("45 of 48 delivered")
}

test "another tab hears of swing" {
  (first, second) = (open_tab("/"), open_tab("/"))
  first.click("Swing")
  expect second.is_checked("Swing")
  second.click("Swing")
  expect not first.is_checked("Swing") and first.is_disabled("Undo")
}
