// Random edits, undos and changes of piece in two tabs, against a plain model of what each tab can
// take back.
import random
import test_tabs { BrowserTab, open_tab }
import ./driver { Settings, settings_in }
import ./rules/songbook { Piece }

with test_tabs

const pieces: List<Piece> = [:own, :quarters]

// A design is known by its settings.
type Steps { to_undo: List<Settings> = [], to_redo: List<Settings> = [] }

type Player { tab: BrowserTab, piece: Piece = :own, steps: Map<Piece, Steps> = Map() }

// Presses a button for a player, and returns what the open piece should then be.
fn Player.press(edit self, button: Str, before: Settings) -> Settings {
  @tab.click(button)
  edit steps = @steps.get_or_insert(@piece, Steps {})
  if button == "Undo" {
    steps.to_redo.push(before)
    return steps.to_undo.pop() else panic("there was nothing to undo")
  }

  steps.to_undo.push(before)
  if button == "Redo" {
    return steps.to_redo.pop() else panic("there was nothing to redo")
  }

  steps.to_redo.clear()
  settings_in(@tab)
}

test "each tab can take back just its own latest steps on each piece" {
  set_time_limit(120s)
  var rng = random.new(u32(each(0..4)))
  var players = List.filled_by(2, _ => Player { tab: open_tab("/") })
  var saved = Map<Piece, Settings>()
  for piece in pieces.reversed() {
    for player in players { player.tab.click(piece.title) }
    saved[piece] = settings_in(players[0].tab)
  }

  for _ in 0..40 {
    actor = if rng.below(5) == 0 { 1 } else { 0 }
    if rng.below(3) == 0 {
      piece = pieces[rng.below(pieces.size)]
      players[actor].piece = piece
      players[actor].tab.click(piece.title)
    } else {
      piece = players[actor].piece
      button = ["Undo", "Undo", "Redo", "Redo", "Slower", "Faster", "Add a bar"][rng.below(7)]
      if players[actor].tab.is_disabled(button) { continue }
      saved[piece] = players[actor].press(button, saved.get(piece) else panic("each is saved"))
      players[1 - actor].steps[piece] = Steps {}
    }

    for player in players {
      steps = player.steps.get(player.piece) else Steps {}
      expect saved.get(player.piece) == settings_in(player.tab)
      expect player.tab.is_disabled("Undo") == steps.to_undo.is_empty()
      expect player.tab.is_disabled("Redo") == steps.to_redo.is_empty()
    }
  }
}
