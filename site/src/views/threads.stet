// The choreography, drawn on the floor as a thread for each time that a chime is carried.
import ../rules/stays { Stay }
import ../state/playback
import ../state/workshop
import ./geometry { Point, center_of }

pub view Threads() {
  <g class.underway={playback.tick > 0 and not playback.is_over}>
    for i, stay in workshop.stays key i {
      if stay.place is :carried(_) { <Thread stay={stay}/> }
    }
  </g>
}

view Thread(stay: Stay) {
  // Each pitch has a lane of its own, so that threads run side by side along an aisle.
  live lane = 4 * Int(stay.pitch) - 18
  live outline = rounded(stay.path(workshop.plan.show).map(center_of))

  <path
    class="thread"
    class.taut={stay.first - 1 <= playback.tick <= stay.last}
    data-pitch={stay.pitch.name}
    d={@outline}
    stroke={stay.pitch.color}
    transform="translate({@lane} {@lane})"
  />
}

fn rounded(points: [Point]) -> Text {
  var path = "M {pair(points[0])}"
  for i in 1..points.size - 1 {
    corner = points[i]
    path.add(" L {pair(corner.toward(points[i - 1], 0.4))}")
    path.add(" Q {pair(corner)} {pair(corner.toward(points[i + 1], 0.4))}")
  }

  path + " L {pair(points[points.size - 1])}"
}

fn pair(point: Point) -> Text { "{point.x.to_fixed(0)} {point.y.to_fixed(0)}" }
