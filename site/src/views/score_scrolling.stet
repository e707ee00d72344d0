// Scrolls the score sideways, to follow the show or the typing.
import browser
import ../state/playback
import ../state/workshop
import ./score_cursor as cursor
import ./scrolling { reveal_sideways }

// In pixels. A score that doesn't fit at this width scrolls.
pub const least_beat_width = 21

// In pixels. The rows' labels stay at the left, and cover whatever scrolls under them.
pub const labels_width = 40

task follow_playback {
  restart on playback.beat

  if playback.is_playing {
    // Most of what shows is ahead of the beat, so that a mark is seen before it's reached.
    Window.scroll("score", max(playback.beat - 4, 0) * least_beat_width, 0)
  } else if 0 <= playback.beat < workshop.design.tune.notes.size {
    Window.scroll_into_view("ruler-{playback.beat}")
  }
}

// `Window.focus` would scroll to the note's row, and writing mustn't move the score up or down.
pub action follow_typing() {
  restart if running

  await next_draw()
  cell = document.query_selector("#{cursor.id}") else return
  cell.focus(prevent_scroll: true)
  reveal_sideways("#score", "#{cursor.id}", covered: F64(labels_width))
}
