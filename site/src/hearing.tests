// What reaches the speaker as the show plays.
import test_tabs { open_tab, role, wait }
import ./driver { FakeSpeaker, heard, score }
import ./sound/speaker { Speaker }

test "the clunks that are heard are the ones that were marked before Play"
    with test_tabs, Speaker = FakeSpeaker {} {
  tab = open_tab("/")
  tab.set_frame_rate(10)
  marked = score(tab)
  expect marked == "EEFGGFEDxCDEEDD.EEFGGFEDxxDEDCC."
  tab.click("Play")
  wait(30s)
  expect heard() == marked.replace(".", "")
}

test "each note is heard once, however often the show is paused"
    with test_tabs, Speaker = FakeSpeaker {} {
  set_time_limit(120s)
  tab = open_tab("/")
  tab.click("Play")
  wait(3900ms)
  expect heard() == ""
  for _ in 0..20 {
    tab.click("Pause")
    tab.click("Play")
    wait(300ms)
  }

  expect heard() == "EEFGGFEDx"
}

test "nothing is heard while the page is muted" with test_tabs, Speaker = FakeSpeaker {} {
  tab = open_tab("/")
  tab.click("Mute")
  tab.click("Play")
  wait(5s)
  expect Speaker.play.calls.is_empty()
  tab.click("Mute")
  wait(1200ms)
  expect heard() == "FG"
}

test "a real browser takes the sounds" with test_tabs {
  tab = open_tab("/")

  // Asking about layout moves the test to Chromium, which has Web Audio.
  expect tab.bounding_box("Play").width > 0.0
  tab.set_frame_rate(10)
  tab.click("Play")
  wait(10s)
  expect tab.texts(role(:timer)) == ["Bar 3 of 8"]
}
