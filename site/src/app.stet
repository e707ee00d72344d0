import widgets/dialog
import widgets/tabs
import widgets/toasts
import widgets/tooltips
import ./planning/advice
import ./rules/session { Session }
import ./sound/speaker { Speaker, WebAudio }
import ./state/adviser
import ./state/playback
import ./state/typing
import ./state/workshop
import ./views/help { Help }
import ./views/keys
import ./views/pieces { Challenge, PieceTabs }
import ./views/report { Report }
import ./views/score { Score }
import ./views/settings { Settings }
import ./views/toolbar { Toolbar }
import ./views/transport { Transport }
import ./views/warehouse { Warehouse }

with Speaker = WebAudio {}

// No handler or task can make a sound except by these, which claim that it's the show's.
claim never uses Speaker.play except [playback.sound_note, playback.sound_latch]

// A note sounds only as the show reaches it, or when a handler asks to hear its beat.
claim never uses playback.sound_note except [playback.advance, playback.audition]

// Nothing else lets time go by, which would pass over that tick's note.
claim never uses Session.advance except [playback.advance]

// A remedy is tried only by way of `best_of`, which claims that the show isn't playing.
claim never uses advice.try_out except [adviser.try_remedy]
claim never uses adviser.try_remedy except [adviser.best_of]

view Page() {
  fn press(event: KeyEvent) {
    typing.notice_key(event)
    keys.press(event)
  }

  // A click or an arrow key anywhere on the page interrupts typing.
  <div
    class="app dark"
    role="presentation"
    on.keydown={press(event)}
    on.click={typing.notice_click()}
  >
    <header>
      <h1>"Chimes " <i>"from the"</i> " Warehouse"</h1>
      <nav><PieceTabs/></nav>
      <div class="tools"><Toolbar/></div>
    </header>
    <main><Bench/></main>
    <Help/>
    <dialog.ConfirmDialog/>
    <toasts.ToastList/>
    <tooltips.Tooltips/>
  </div>
}

view Bench() {
  <tabs.Panel id="pieces" class="bench">
    <section class="stage" aria-label="Warehouse">
      <Warehouse/>
      <p>
        "Robots must get each chime to a hammer in time for its note. "
        "Drag things to move them, or draw crates to make aisles."
      </p>
    </section>
    <aside>
      <section class="panel" aria-label="Controls"><Transport/><Settings/></section>
      <section
        class="panel report"
        class.has-challenge={workshop.piece.has_challenge()}
        aria-label="Deliveries"
        tabindex="-1"
      >
        <Report/>
        if workshop.piece.has_challenge() { <Challenge/> }
      </section>
    </aside>
    <section class="panel tune" aria-label="Tune"><Score/></section>
  </tabs.Panel>
}
