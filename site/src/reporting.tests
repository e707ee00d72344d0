// How the plan is shown: the list of misses, the threads, the lanes and the curtain call.
import test_tabs { BrowserTab, css, open_tab, role }
import ./driver { FakeSpeaker, heard, is_at, score, two_errands }
import ./planning/hard_designs { Hard }
import ./rules/samples { walled_c }
import ./rules/songbook { Piece }
import ./sound/speaker { Speaker }

with test_tabs, Speaker = FakeSpeaker {}

// The score's notes, with an x for each whose chime isn't in a lane below the middle of its column.
fn notes_over_lanes(tab: BrowserTab) -> Text {
  (notes, stays) = (css(".cell[aria-pressed=true]"), css(".lane span"))
  (written, hung, spans) = (tab.texts(notes), tab.texts(stays), tab.bounding_boxes(stays))
  var found = ""
  for i, box in tab.bounding_boxes(notes) {
    middle = box.x + box.width / 2.0
    below = List.filled_by(
      spans.size,
      j => hung[j] == written[i] and 0.0 < middle - spans[j].x < spans[j].width,
    )
    found.add(if below.has(true) { written[i] } else { "x" })
  }

  found
}

test "each missed delivery is listed, and counted at its shelf" {
  tab = open_tab("/")
  expect tab.texts(css(".verdict > *")) == ["3 clunks", "27 of 30 delivered"]
  expect tab.texts(css(".misses li")) == [
    "C bar 3, beat 1 Would arrive too late",
    "C bar 7, beat 1 Would arrive too late",
    "C bar 7, beat 2 Would arrive too late",
  ]
  expect tab.texts(css(".tally")) == ["3"] and is_at(tab, ".tally", 2, 0)
}

test "a miss in the list goes to its moment" {
  tab = open_tab("/")
  tab.click(css(".misses li:first-child button"))
  expect tab.texts(role(:timer)) == ["Bar 3 of 8"]
  expect heard() == "x" and tab.count(css(".thud")) == 1
}

test "the threads and lanes show where each chime goes" {
  tab = open_tab("/")
  for _ in 0..7 { tab.click("Remove the last bar") }
  tab.click("G in bar 1, beat 4")

  // That leaves E E F. The shelves are in columns 6 and 8, and the hammers in columns 4 and 8.
  expect tab.texts(css(".lane")) == ["E", "F"] and tab.count(css(".thread")) == 2
  for (pitch, from, to) in [("e", "M 406 46 ", " L 286 226"), ("f", "M 526 46 ", " L 526 226")] {
    path = tab.attribute(css(".thread[data-pitch={pitch}]"), "d") else ""
    expect path.starts_with(from) and path.ends_with(to)
  }
}

test "a note has its chime in a lane below it just when it rings" {
  expect notes_over_lanes(open_tab("/")) == "EEFGGFEDxCDEEDDEEFGGFEDxxDEDCC"
}

test "so does a swung note, and the columns stay evenly spaced" {
  song = Piece.syne.original()
  tab = open_tab("/#{song.floor.letters()}-{song.tune.letters()}-{each(3, 5, 8)}s")
  expect notes_over_lanes(tab) == score(tab).replace(".", "")
  columns = tab.bounding_boxes(css(".beat"))
  for i, box in columns {
    expect (box.x - columns[0].x - F64(i) * columns[0].width).abs() < 1.0
  }
}

test "each robot takes a bow over the distance that it drives" {
  tab = open_tab(two_errands)
  expect tab.texts(css(".crew span")) == ["6 tiles", "2 tiles", "0 tiles"]
  expect tab.is_visible("The whole show takes 8 tiles of driving.")
}

test "a note that the planner gave up is marked like any other, also after a reload" {
  set_time_limit(120s)
  tab = open_tab("/#{Hard.crowded_at_30.design().code()}")
  misses = tab.texts(css(".misses li"))
  expect misses.any(miss => miss.ends_with("Too crowded to work out"))
  expect misses.size == 19 and tab.count(css(".cell.clunk")) == 19
  tab.reload()
  expect tab.texts(css(".misses li")) == misses
}

test "a chord's misses are listed from high to low, each with its own reason" {
  expect open_tab("/#{walled_c}-(CDEG)...-6").texts(css(".misses li"))
    == ["D bar 1, beat 1 Every hammer is taken", "C bar 1, beat 1 No aisle leads there"]
}
