import widgets/dialog
import widgets/shortcuts
import ../rules/tune { ticks_per_second }
import ./keys

var is_open = false

pub fn open() { @is_open = true }

pub view Help() {
  if @is_open {
    <dialog.Dialog class="help" aria-label="How it works" on.close={@is_open = false}>
      <header>
        <h2>"How it works"</h2>
        <button on.click={@is_open = false}>"Close"</button>
      </header>
      <div class="columns">
        <div class="wide"><Guide/></div>
        <div>
          <h3>"Keys"</h3>
          <KeyList/>
        </div>
      </div>
    </dialog.Dialog>
  }
}

// A command that has two keys still gets one line.
view KeyList() {
  <dl>
    for id in keys.Shortcut.all {
      ways = keys.commands.filter(command => command.id == id)
      <div>
        <dt>{ways[0].label}</dt>
        <dd>
          for i, way in ways key i {
            if i > 0 { " or " }
            <shortcuts.KeyCaps keys={way.keys}/>
          }
        </dd>
      </div>
    }
  </dl>
}

view Guide() {
  <h3>"Deliveries"</h3>
  <p>
    "A note rings only if its own chime hangs at a hammer on the beat. Otherwise it's a clunk, and "
    "is marked in red. A robot fetches a chime, trades it for the one at a hammer, and shelves "
    "that one. It drives {ticks_per_second} tiles a second at any tempo, and can't pass another "
    "robot in a narrow aisle."
  </p>
  <h3>"The floor"</h3>
  <p>
    "Drag shelves, hammers and robots, and shape the aisles with crates. The colored threads show "
    "where each chime will be carried. With the keyboard, use the arrows and Enter. Escape puts "
    "a thing back."
  </p>
  <h3>"The score"</h3>
  <p>
    "Click to write or erase a note, or type A to G, with Shift for the high ones. Typing past the "
    "end adds a bar. Click the ruler to see the warehouse on that beat. The lanes below show what "
    "hangs at each hammer."
  </p>
  <h3>"Chords"</h3>
  <p>
    "Click up to four notes on one beat to make a chord. The highest is the melody, and the dimmer "
    "ones are harmony. Each needs a hammer of its own, and harmony never costs the melody a note. "
    "Typing a letter replaces the whole beat, and Backspace empties it."
  </p>
  <h3>"Swing"</h3>
  <p>
    "Swing makes the second and fourth beats of each bar late by a third of a beat, which gives a "
    "tune a lilt. A bar lasts as long as before, so the robots have less time for the beats that "
    "follow. A song wins no star while it's swung."
  </p>
}
