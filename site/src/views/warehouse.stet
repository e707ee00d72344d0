// The picture of the warehouse.
import ../rules/pitch { Pitch }
import ../rules/tile { all_tiles }
import ../state/workshop
import ./floor_editor { FloorEditor }
import ./geometry { center_of, height, tile_size, wall, width }
import ./performers { Performers }
import ./remedies { HintArrow }
import ./sprites
import ./threads { Threads }

pub view Warehouse() {
  <FloorEditor>
    <sprites.Paints/>
    <Ground/>
    <Threads/>
    <Fixtures/>
    <Performers/>
    <Tallies/>
    <HintArrow/>
  </FloorEditor>
}

view Ground() {
  <pattern
    id="slabs"
    x={wall}
    y={wall}
    width={tile_size}
    height={tile_size}
    patternUnits="userSpaceOnUse"
  >
    <rect class="slab" x="1" y="1" width={tile_size - 2.0} height={tile_size - 2.0} rx="3"/>
  </pattern>
  <rect
    x={wall}
    y={wall}
    width={width - 2.0 * wall}
    height={height - 2.0 * wall}
    fill="url(#slabs)"
  />
  for tile in workshop.design.floor.tiles_with(:hammer) {
    <circle r="170" fill="url(#lamplight)" transform={center_of(tile).transform()}/>
  }
}

view Fixtures() {
  for tile in all_tiles {
    match workshop.design.floor.fixtures[tile] {
      :aisle | :hammer => {}
      :crate => <sprites.Crate at={center_of(tile)}/>
      :dock => <sprites.Dock at={center_of(tile)}/>
      :shelf(pitch) => <sprites.Shelf pitch={pitch} at={center_of(tile)}/>
    }
  }
  for i, tile in workshop.design.floor.tiles_with(:hammer) key i {
    <sprites.Hammer number={i + 1} at={center_of(tile)}/>
  }
}

// Each shelf shows how many notes its chime misses.
view Tallies() {
  for pitch in Pitch.all {
    missed = workshop.plan.show.cues.count(cues => cues.has(:clunk(pitch)))
    if missed == 0 { continue }
    <g class="tally" transform={center_of(workshop.design.floor.shelf_of(pitch)).transform()}>
      <circle cx="24" cy="-24" r="11"/>
      <text x="24" y="-19.5">"{missed}"</text>
    </g>
  }
}
