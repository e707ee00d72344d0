import test_tabs { css, open_tab }
import ./driver { FakeSpeaker, score }
import ./rules/songbook { Piece }
import ./sound/speaker { Speaker }

with test_tabs, Speaker = FakeSpeaker {}

test "a friend gets the same show from a link, and keeps their changes to it" {
  tab = open_tab("/")
  tab.click("Add a robot")
  tab.click("Copy a link")
  link = tab.copied() else panic("nothing was copied")
  friend = open_tab("/#{link.cut('#').1 else ""}", browser: "friend")
  expect score(friend) == "EEFGGFEDCCDEEDD.EEFGGFEDCCDEDCC."
  friend.click("Slower")
  friend.reload()
  expect friend.count(css("dialog")) == 0
  expect friend.texts(css(".stepper b")) == ["72", "3", "8", "2"]
}

test "a link asks before it replaces someone's own tune" {
  tab = open_tab("/")
  tab.click("Your tune")
  tab.click("G in bar 1, beat 2")
  (answer, start) = each(("Keep mine", ".G.."), ("Open it", "EEFG"))
  other = open_tab("/#{Piece.ode.original().code()}")
  other.click(answer)
  expect score(other).starts_with(start)
}

test "a damaged link says so, and changes nothing" {
  tab = open_tab("/#{Piece.canon.original().code().first_bytes(100)}")
  expect tab.is_visible("That link is damaged, so it wasn't opened.") and tab.is_visible("3 clunks")
}
