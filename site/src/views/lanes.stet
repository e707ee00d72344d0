// A lane under the score for each hammer, which shows the chimes that hang there in turn.
import ../state/workshop

pub view Lanes() {
  for i, tile in workshop.design.floor.tiles_with(:hammer) key i {
    <div class="lane" role="group" aria-label="Chimes at hammer {i + 1}">
      for j, stay in workshop.stays.filter(it => it.place == :hung(tile)) key j {
        (left, right) = (percent_at(stay.first), percent_at(stay.last + 1))
        <span style.left="{left}%" style.width="{right - left}%" style.color={stay.pitch.color}>
          {stay.pitch.label}
        </span>
      }
    </div>
  }
}

// How far across the score the step into this tick is. A beat is struck in the middle of its
// column, even if it's swung.
fn percent_at(tick: Int) -> F64 {
  tune = workshop.design.tune
  beat = tune.beat_at(tick - 1)
  (from, to) = (tune.tick_of(beat), tune.tick_of(beat + 1))
  beats = F64(beat) + (F64(tick - from) - 0.5) / F64(to - from) + 0.5
  (100.0 * beats / F64(tune.notes.size)).clamp(0.0, 100.0)
}
