// The map of Little Tattling, and a card about whichever house is pointed at.
import ../rules/advice { Outcome }
import ../rules/facts { Trouble }
import ../rules/town { House, Person, Town, houses, houses_per_street }
import ../rules/tray { Tray, empty_tray }
import ../words/about
import ./house { Building }
import ./marks { Mark, style_of }
import ./portrait { Portrait }
import ./scenery { Scenery, doorstep, map_height, map_width }
import ./symbols { OutcomeIcon, TroubleIcon }

// `marks` has one for each house, and those in `tray` get an envelope too. The children are the
// legend, which shows unless a house is being looked at.
pub view TownMap(
  town: Town,
  week: Int,
  marks: [Mark],
  tray: Tray = empty_tray(),
  children: view(),
) {
  var inspected: House? = none

  // The map is one stop for the Tab key, and the arrow keys go from house to house.
  var focused: House = 0

  <figure class="town-map" on.mouseleave={@inspected = none}>
    <svg
      class="map"
      viewBox="0 0 {map_width} {map_height}"
      role="group"
      aria-label="Map of Little Tattling"
      on.keydown={
        next = neighbour(@focused, event.key) else return
        event.prevent_default()
        Window.focus("house-{next}")
      }
    >
      <Scenery week={week}/>
      for house in houses() {
        if marks[house] is :inherited(from) { <Trail from={from} to={house}/> }
      }
      for house in houses() {
        <Plot
          house={house}
          person={town[house]}
          mark={marks[house]}
          is_waiting={tray[house] is not none}
          is_inspected={@inspected == house}
          tabindex={if @focused == house { 0 } else { -1 }}
          on.pointerenter={@inspected = house}
          on.focus={(@focused, @inspected) = (house, house)}
          on.blur={if @inspected == house { @inspected = none }}
        />
      }
    </svg>
    <figcaption>
      if @inspected is some(house) {
        <PersonCard house={house} person={town[house]}/>
      } else {
        <div class="legend">children()</div>
      }
    </figcaption>
  </figure>
}

fn neighbour(house: House, key: Str) -> House? {
  match key {
    "ArrowLeft" => House.of(house - 1)
    "ArrowRight" => House.of(house + 1)
    "ArrowUp" => House.of(house - houses_per_street)
    "ArrowDown" => House.of(house + houses_per_street)
    else => none
  }
}

view Plot(house: House, person: Person, mark: Mark, is_waiting: Bool, is_inspected: Bool, ...g) {
  live place = doorstep(house)
  live label = if mark == :unmarked { person.name() } else { "{person.name()} {mark.note()}" }

  <g
    id="house-{house}"
    class="plot {style_of(mark)}"
    class.pending={is_waiting}
    class.inspected={is_inspected}
    transform="translate({@place.0} {@place.1})"
    role="img"
    aria-label={if is_waiting { "{@label} (in the tray)" } else { @label }}
    ...
  >
    <rect class="halo" x="-25" y="-58" width="58" height="62" rx="10"/>
    <g class="home"><Building person={person}/></g>
    if is_waiting { <g transform="translate(-26 -46)"><Envelope/></g> }
    if mark is :responded(outcome) {
      <Pin><OutcomeIcon outcome={outcome}/></Pin>
    } else if person.is_trouble_known and mark != :bystander {
      <Pin data-trouble={person.situation.trouble}>
        <TroubleIcon trouble={person.situation.trouble}/>
      </Pin>
    } else if mark is :sure | :possible {
      <Pin>
        <text x="8" y="14">
          if mark == :sure { "!" } else { "?" }
        </text>
      </Pin>
    }
  </g>
}

view Pin(children: view(), ...g) {
  <g class="pin" ...>
    <path d="M0-49-5-56A12.5 12.5 0 1 1 5-56Z"/>
    <g class="pin-symbol" transform="translate(-8 -75.5)">children()</g>
  </g>
}

view Envelope() {
  <g class="envelope"><rect width="20" height="14" rx="1.5"/><path d="M2 2.5 10 9 18 2.5"/></g>
}

view PersonCard(house: House, person: Person) {
  <div class="person-card">
    <Portrait person={person} mood={person.spirits}/>
    <div>
      <p>
        <strong>{person.name()}</strong>
        " of {about.address(person, house)}, {about.trade_and_pet(person.situation)}."
      </p>
      <p>"Trouble: {about.known_trouble(person)}. Spirits: {about.spirits(person.spirits)}."</p>
    </div>
  </div>
}

pub view TroubleLegend(caption: Str) {
  <p>{caption}</p>
  <ul>
    for trouble in Trouble.all {
      <li><TroubleIcon trouble={trouble}/>" {trouble.label}"</li>
    }
    <li>
      <svg viewBox="0 0 20 14" width="1.1em" aria-hidden="true"><Envelope/></svg>" in the tray"
    </li>
  </ul>
}

pub view OutcomeLegend() {
  <p>"Who acted on the column, and how it turned out."</p>
  <ul>
    for outcome in Outcome.all {
      <li class="outcome {outcome.name}">
        <OutcomeIcon outcome={outcome}/>" {about.outcome(outcome)}"
      </li>
    }
  </ul>
}

// The way that a trouble went from one house to another.
view Trail(from: House, to: House) {
  ((x1, y1), (x2, y2)) = (doorstep(from), doorstep(to))

  <path class="trail" d="M{x1} {y1 - 67}Q{(x1 + x2) / 2} {min(y1, y2) - 135} {x2} {y2 - 67}"/>
}
