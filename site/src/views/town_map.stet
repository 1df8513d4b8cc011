// The map of Little Tattling.
import ../rules/town { Town, houses }
import ./house { Building }
import ./scenery { Scenery, doorstep, map_height, map_width }

pub view TownMap(town: Town, week: Int) {
  <svg
    class="map"
    viewBox="0 0 {map_width} {map_height}"
    role="group"
    aria-label="Map of Little Tattling"
  >
    <Scenery week={week}/>
    for house in houses() {
      (x, y) = doorstep(house)
      <g class="plot" transform="translate({x} {y})"><Building person={town[house]}/></g>
    }
  </svg>
}
