// When every note rings, the robots line up for a bow, each over the distance that it drives.
import ../state/workshop
import ./geometry { Point }
import ./motion { carrying_height }
import ./sprites

pub view CurtainCall() {
  <ul class="crew" aria-label="How far each robot drives">
    for robot in 0..workshop.design.floor.count(:dock) {
      <li>
        <svg viewBox="-24 -48 48 74" aria-hidden="true" style.animation-delay="{120 * robot}ms">
          <sprites.Robot at={Point {}}/>
          if workshop.stays.first_where(stay => stay.place == :carried(robot)) is some(first) {
            <sprites.Chime pitch={first.pitch} at={Point {}.raised(carrying_height)}/>
          }
        </svg>
        <span>{workshop.plan.show.tiles_driven_by(robot).with_noun("tile", "tiles")}</span>
      </li>
    }
  </ul>
}
