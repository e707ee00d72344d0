// Lets the pointer and the keys rearrange the picture that's drawn inside it.
import ../rules/floor { Fixture }
import ../rules/tile { Tile, column_of, row_of, tile_at }
import ../state/workshop
import ./geometry { Point, center_of, height, width }

// The tile that the pointer or the arrow keys were last on.
var cursor = Tile(0)
live fixture = workshop.design.floor.fixtures[@cursor]

// The pointer that's dragging. Any other is ignored until it lets go.
var dragger: Int? = none

pub view FloorEditor(children: view()) {
  <svg
    id="floor"
    viewBox="0 0 {width} {height}"
    role="application"
    aria-label="Warehouse floor"
    tabindex="0"
    class.can-grab={@fixture is not :aisle | :crate}
    on.pointerdown={press(event)}
    on.pointermove={drag(event)}
    on.pointerup={if release(event) { workshop.finish_gesture() }}
    on.pointercancel={if release(event) { workshop.abandon_gesture() }}
    on.keydown={press_key(event)}
    on.blur={workshop.finish_gesture()}
  >
    children()
    <rect
      class="cursor"
      class.holding={workshop.pending is not none}
      x="-30"
      y="-30"
      width="60"
      height="60"
      rx="8"
      transform={center_of(@cursor).transform()}
    />
  </svg>
  <p class="sr-only" aria-live="polite">
    "{name_of(@fixture)}, column {column_of(@cursor) + 1}, row {row_of(@cursor) + 1}"
  </p>
}

fn name_of(fixture: Fixture) -> Text {
  match fixture {
    :aisle => "Aisle"
    :crate => "Crate"
    :shelf(pitch) => "Shelf for {pitch.label}"
    :hammer => "Hammer"
    :dock => "Robot's dock"
  }
}

fn tile_under(event: PointerEvent) -> Tile? {
  scale = width / event.width
  Point { x: event.x * scale, y: event.y * scale }.tile()
}

fn press(event: PointerEvent) {
  if event.button != 0 or is_intruder(event) { return }
  @cursor = tile_under(event) else return
  @dragger = event.id
  workshop.begin_gesture(@cursor)
}

fn drag(event: PointerEvent) {
  if is_intruder(event) { return }
  go_to(tile_under(event) else return)
}

// Returns whether this was the pointer that was dragging.
fn release(event: PointerEvent) -> Bool {
  if @dragger != event.id { return false }
  @dragger = none
  true
}

fn is_intruder(event: PointerEvent) -> Bool { @dragger is some(id) and id != event.id }

fn press_key(event: KeyEvent) {
  if event.ctrl or event.meta or event.alt { return }
  match event.key {
    "ArrowLeft" => step(-1, 0)
    "ArrowRight" => step(1, 0)
    "ArrowUp" => step(0, -1)
    "ArrowDown" => step(0, 1)
    "Enter" => pick_up_or_drop()
    "Escape" => workshop.abandon_gesture()
    else => return
  }

  event.prevent_default()
}

fn step(right: Int, down: Int) {
  go_to(tile_at(column_of(@cursor) + right, row_of(@cursor) + down) else return)
}

fn go_to(tile: Tile) {
  if tile == @cursor { return }
  @cursor = tile
  workshop.continue_gesture(tile)
}

// A crate comes or goes at one press. Anything else is held until the next.
fn pick_up_or_drop() {
  if workshop.pending is not none { return workshop.finish_gesture() }
  workshop.begin_gesture(@cursor)
  if workshop.pending is not some(:move(_, _)) { workshop.finish_gesture() }
}
