// The map of Little Tattling, and a card about whichever house is pointed at.
import ../rules/facts { Trouble }
import ../rules/town { House, Person, Town, houses }
import ../words/about
import ./house { Building }
import ./portrait { Portrait }
import ./scenery { Scenery, doorstep, map_height, map_width }
import ./symbols { TroubleIcon }

// How a house is picked out. `note` is added to its label.
pub table Mark | note: Str {
  unmarked     | ""
  writer       | "wrote to you"
  sure         | "will think it’s about them"
  possible     | "might think it’s about them"
  ruled_out    | "won’t think it’s about them"
}

// `marks` has one for each house.
pub view TownMap(town: Town, week: Int, marks: [Mark], caption: Str) {
  var inspected: House? = none

  <figure class="town-map" on.mouseleave={@inspected = none}>
    <svg
      class="map"
      viewBox="0 0 {map_width} {map_height}"
      role="group"
      aria-label="Map of Little Tattling"
    >
      <Scenery week={week}/>
      for house in houses() {
        <Plot
          house={house}
          person={town[house]}
          mark={marks[house]}
          is_inspected={@inspected == house}
          on.inspect={@inspected = house}
        />
      }
    </svg>
    <figcaption>
      if @inspected is some(house) {
        <PersonCard house={house} person={town[house]}/>
      } else {
        <Legend caption={caption}/>
      }
    </figcaption>
  </figure>
}

view Plot(house: House, person: Person, mark: Mark, is_inspected: Bool, on.inspect) {
  live place = doorstep(house)

  <g
    class="plot {mark.name}"
    class.inspected={is_inspected}
    transform="translate({@place.0} {@place.1})"
    role="img"
    tabindex="0"
    aria-label={if mark == :unmarked { person.name() } else { "{person.name()} {mark.note}" }}
    on.pointerenter={on.inspect()}
    on.focus={on.inspect()}
  >
    <rect class="halo" x="-25" y="-58" width="58" height="62" rx="10"/>
    <g class="home"><Building person={person}/></g>
    if person.is_trouble_known {
      <Pin data-trouble={person.situation.trouble}>
        <TroubleIcon trouble={person.situation.trouble}/>
      </Pin>
    } else if mark is :sure | :possible {
      <Pin>
        <text x="8" y="14">
          if mark == :sure { "!" } else { "?" }
        </text>
      </Pin>
    }
  </g>
}

view Pin(children: view(), ...g) {
  <g class="pin" ...>
    <path d="M0-49-5-56A12.5 12.5 0 1 1 5-56Z"/>
    <g class="pin-symbol" transform="translate(-8 -75.5)">children()</g>
  </g>
}

view PersonCard(house: House, person: Person) {
  <div class="person-card">
    <Portrait person={person} mood={person.spirits}/>
    <div>
      <p>
        <strong>{person.name()}</strong>
        " of {about.address(person, house)}, {about.trade_and_pet(person.situation)}."
      </p>
      <p>"Trouble: {about.known_trouble(person)}. Spirits: {about.spirits(person.spirits)}."</p>
    </div>
  </div>
}

view Legend(caption: Str) {
  <div class="legend">
    <p>{caption}</p>
    <ul>
      for trouble in Trouble.all {
        <li><TroubleIcon trouble={trouble}/>" {trouble.label}"</li>
      }
    </ul>
  </div>
}
