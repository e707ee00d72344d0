// The remedies that the page offers by itself, and the hint that it looks for when it's asked.
import test_tabs { BrowserTab, becomes_true, css, open_tab, wait }
import ./driver { FakeSpeaker, Settings, drag, settings_in }
import ./rules/samples { random_design }
import ./sound/speaker { Speaker }

with test_tabs, Speaker = FakeSpeaker {}

fn melody_clunks(tab: BrowserTab) -> Int { tab.count(css(".clunk:not(.harmony)")) }

test "a remedy does what it promised" {
  tab = open_tab("/")
  (remedy, settings) = each(
    ("+1 robot", Settings { tempo: 90, robots: 3, bars: 8, hammers: 2 }),
    ("Slow to 60", Settings { tempo: 60, robots: 2, bars: 8, hammers: 2 }),
  )
  wait(1s)
  tab.click("{remedy} no clunks left")
  expect settings_in(tab) == settings
  expect tab.texts(css(".verdict > *")) == ["Every note rings", "30 of 30 delivered"]
  expect tab.count(css(".tally, .misses, .remedies")) == 0
}

test "advice is withdrawn as soon as the design changes, and a partial remedy is exact too" {
  tab = open_tab("/")
  wait(1s)
  expect tab.count(css(".remedies button")) == 3
  tab.click("Canon")
  expect tab.count(css(".remedies button")) == 0
  wait(1s)
  tab.click("+1 robot 2 clunks left")
  expect tab.count(css(".clunk")) == 2
}

test "a shelf that's walled in is reported, and no useless remedy is offered" {
  tab = open_tab("/")
  tab.click("Add a robot")
  for tile in [(1, 0), (2, 1), (3, 0)] { drag(tab, tile, tile) }
  expect tab.texts(css(".misses .muted")) == List.filled(6, "No aisle leads there")
  wait(1s)
  expect tab.count(css(".remedies button")) == 0
}

test "a floor with no empty tile takes no more equipment, and is offered none" {
  tab = open_tab("/#CDEFGABcdexxxRxH{"x".repeat(75)}-C...-6")
  expect tab.is_disabled("Add a robot") and tab.is_disabled("Add a hammer")
  expect tab.texts(css(".misses li")) == ["C bar 1, beat 1 No aisle leads there"]
  wait(1s)
  expect tab.count(css(".remedies button")) == 0
}

test "another robot or a slower tempo isn't offered where it would add a clunk" {
  tab = open_tab("/#{random_design(29188).code()}")
  wait(1s)
  expect tab.is_visible("1 clunk") and tab.count(css(".remedies button")) == 0
  tab.click(each("Add a robot", "Slower"))
  expect tab.is_visible("2 clunks")
}

test "a hammer that would mend the harmony at the melody's cost isn't offered" {
  floor =
    ".x..........xx..R........xxx.B....x..Cx..Ax..xx.....xD....dF.xx.Ec........e.G...xH...R.x.Hx"
  tab = open_tab("/#{floor}-.(DE)(CD)(CDG)(EB).C(Cde)-8")
  wait(1s)
  expect tab.is_visible("7 clunks") and melody_clunks(tab) == 1
  expect tab.count(css(".remedies button")) == 0
  tab.click("Add a hammer")
  expect tab.is_visible("4 clunks") and melody_clunks(tab) == 2
}

// Planning takes no time by a test's clock, so this looks at when it's done.
test "advice waits for the show, which it would hold up" {
  tab = open_tab("/")
  for button in ["Play", "Suggest a move"] { tab.click(button) }
  wait(3s)
  expect tab.count(css(".remedies button, .hint-arrow")) == 0
  expect tab.is_visible("Waiting for the show to stop…")
  tab.click("Pause")
  wait(1s)
  expect tab.count(css(".remedies button")) == 3 and tab.count(css(".hint-arrow")) == 1
}

test "a hint is drawn on the floor, and following it meets the challenge" {
  tab = open_tab("/")
  tab.click("Suggest a move")
  expect becomes_true(5s, () => tab.count(css(".hint-arrow")) == 1)
  target = tab.attribute(css(".hint-arrow rect"), "transform") else ""
  tab.click("Make the marked move no clunks left")
  expect tab.count(css(":is(.shelf, .hammer, .dock)[transform='{target}']")) == 1
  expect tab.count(css(".met")) == 1 and tab.count(css(".hint-arrow")) == 0
}

// Another move would leave five clunks, but two of them in the melody.
test "a hint is the best move that spares the melody, and counts the harmony's clunks too" {
  floor =
    "x.x..A.F.x.CxHE...xx.D...dxHx...x..x..........xxxe..x...Bx...R..xG...H.....c..x.x..xx...H.."
  tab = open_tab("/#{floor}-(CDE)(CDEA)Ce.E.(DFG)-8")
  expect tab.is_visible("7 clunks") and melody_clunks(tab) == 1
  tab.click("Suggest a move")
  wait(2s)
  tab.click("Make the marked move 6 clunks left")
  expect tab.is_visible("6 clunks") and melody_clunks(tab) <= 1
}

test "the page says so when it finds no move that helps" {
  tab = open_tab("/#CDEFGABcdexxxRxH{"x".repeat(75)}-C...-6")
  tab.click("Suggest a move")
  wait(1s)
  expect tab.is_visible("Found no single move that helps")
}

test "a change calls off the search for a hint" {
  tab = open_tab("/")
  tab.click("Canon")
  tab.click("Suggest a move")
  tab.click("Slower")
  wait(5s)
  expect tab.is_visible("Suggest a move") and tab.count(css(".hint-arrow")) == 0
}

test "a hint goes with a change, and comes back unasked when that's undone" {
  tab = open_tab("/")
  tab.click("Suggest a move")
  expect becomes_true(5s, () => tab.is_visible("Make the marked move no clunks left"))
  target = tab.attribute(css(".hint-arrow rect"), "transform")
  tab.click("Slower")
  expect tab.is_visible("1 clunk") and tab.is_visible("Suggest a move")
  expect tab.count(css(".hint-arrow")) == 0
  tab.click("Undo")
  expect tab.is_visible("Make the marked move no clunks left")
  expect tab.attribute(css(".hint-arrow rect"), "transform") == target
}

test "the time for which the show plays isn't taken from a hint" {
  tab = open_tab("/")
  tab.set_frame_rate(8)
  for button in ["Play", "Suggest a move"] { tab.click(button) }
  wait(12s)
  tab.click("Pause")
  wait(1s)
  expect tab.is_visible("Make the marked move no clunks left")
}
