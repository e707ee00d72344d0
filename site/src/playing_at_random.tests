// A player who edits, undoes, seeks and changes pieces in any order, with a second tab open.
import random
import test_tabs { BrowserTab, css, open_tab, role, wait }
import ./driver { FakeSpeaker, design_in, heard, marks_of, score, sounds_of }
import ./planning/planner { plan }
import ./sound/speaker { Speaker }

with test_tabs, Speaker = FakeSpeaker {}

// Each is a few keys to press on the floor.
const key_runs = ["enter right", "down enter", "right", "enter", "escape", "ctrl+z", "ctrl+shift+z"]

const buttons = [
  "Slower", "Faster", "Add a robot", "Remove a hammer", "Canon", "Ode to Joy", "Swing",
]

fn meddle(tab: BrowserTab, other: BrowserTab, kind: Int, choice: Size) {
  match kind {
    0 | 1 => for key in key_runs[choice % key_runs.size].words() {
      tab.press_in(css("#floor"), key)
    }
    2 => tab.click(css("#cell-{choice % 8}-a"))
    3 => click_if_enabled(tab, buttons[choice % buttons.size])
    else => click_if_enabled(other, buttons[choice % buttons.size])
  }
}

fn click_if_enabled(tab: BrowserTab, button: Str) {
  if tab.is_enabled(button) { tab.click(button) }
}

test "any change stops and rewinds the show, and what plays next is what's then marked" {
  set_time_limit(120s)
  var rng = random.new(u32(each(0..8)))
  (tab, other) = (open_tab("/"), open_tab("/"))
  tab.set_frame_rate(8)
  for _ in 0..12 {
    before = design_in(tab)
    meddle(tab, other, rng.below(5), rng.below(1000))
    design = design_in(tab)
    if design != before {
      expect tab.is_visible("Play") and tab.texts(role(:timer)) == ["Ready"]
    }

    cues = plan(design.floor, design.tune).show.cues
    expect score(tab) == marks_of(cues)
    if rng.below(3) == 0 { continue }

    // Play two beats, and leave the show running. This mustn't change the design, even in the
    // middle of a gesture.
    (beat, earlier) = (rng.below(12), heard())
    if tab.is_visible("Play") { tab.fire_event("Play", "click") }
    tab.fire_event(css("#ruler-{beat}"), "click")
    ticks = design.tune.tick_of(beat + 1) - design.tune.tick_of(beat)
    wait(Duration.from_ms(ticks * 1000 / 6 + 260))
    expect heard() == earlier + sounds_of(cues[beat..beat + 2])
    expect design_in(tab) == design and tab.is_visible("Pause")
  }
}
