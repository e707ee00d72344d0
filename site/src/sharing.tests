// Copying links, and opening them.
import test_tabs { css, open_tab }
import ./driver { FakeSpeaker, Settings, design_in, score, settings_in }
import ./rules/samples { studio, walled_g }
import ./rules/songbook { Piece }
import ./sound/speaker { Speaker }

with test_tabs, Speaker = FakeSpeaker {}

test "a friend gets the same show from a link, and keeps their changes to it" {
  tab = open_tab("/")
  tab.click("Add a robot")
  tab.click("Copy a link")
  link = tab.copied() else panic("nothing was copied")
  friend = open_tab("/#{link.cut('#').1 else ""}", browser: "friend")
  expect score(friend) == "EEFGGFEDCCDEEDD.EEFGGFEDCCDEDCC."
  friend.click("Slower")
  friend.reload()
  expect friend.count(css("dialog")) == 0
  expect settings_in(friend) == Settings { tempo: 72, robots: 3, bars: 8, hammers: 2 }
}

test "a link asks before it replaces someone's own tune" {
  tab = open_tab("/")
  tab.click("Your tune")
  tab.click("G in bar 1, beat 2")
  (answer, start) = each(("Keep mine", ".G.."), ("Open it", "EEFG"))
  other = open_tab("/#{Piece.ode.original().code()}")
  other.click(answer)
  expect score(other).starts_with(start)
}

test "a damaged link says so, and changes nothing" {
  tab = open_tab("/#{Piece.canon.original().code().first_bytes(100)}")
  expect tab.is_visible("That link is damaged, so it wasn't opened.") and tab.is_visible("3 clunks")
}

test "a chord is read in any order, and written from low to high" {
  tab = open_tab("/#{walled_g}-{each("(CEG)", "(GCE)", "%28EGC%29")}...-6")
  expect score(tab) == "(xEC)..." and tab.texts(css(".lane")) == ["E", "C"]
  expect tab.texts(css(".misses li")) == ["G bar 1, beat 1 No aisle leads there"]
  tab.click("Copy a link")
  expect (tab.copied() else "").ends_with("#{walled_g}-(CEG)...-6")
}

test "anything else in parentheses makes a link damaged" {
  tab = open_tab("/#{walled_g}-{each("()", "(C)", "(CC)", "(C.)", "(CDEFG)", "(CEG")}...-6")
  expect tab.is_visible("That link is damaged, so it wasn't opened.")
  expect design_in(tab) == Piece.ode.original() and tab.stored(:local, "workshop") is none
}

test "a swung tune's link ends in one s, and any other ending is damaged" {
  tab = open_tab("/#{studio}-CGCGCGCG{each("-6ss", "-6S", "-s6", "-s", "-13s")}")
  expect tab.is_visible("That link is damaged, so it wasn't opened.")
  expect design_in(tab) == Piece.ode.original() and tab.stored(:local, "workshop") is none
}
