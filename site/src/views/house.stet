// One house on the map, which shows what anyone passing could tell of its owner. The origin is the
// middle of the doorstep.
import ../rules/facts { Pet, Trade }
import ../rules/town { Person }

pub view Building(person: Person) {
  <g class="building wall-{person.looks % 5} roof-{person.looks / 5 % 3}">
    <rect class="chimney" x="7" y="-53" width="6" height="14"/>
    <rect class="wall" x="-18" y="-33" width="36" height="33"/>
    <path class="roof" d={roof_outline(person.looks)}/>
    <rect class="window" x="-13" y="-29" width="8" height="8"/>
    <rect class="window" x="5" y="-29" width="8" height="8"/>
    <Frontage trade={person.situation.trade}/>
  </g>
  <Animal pet={person.situation.pet}/>
  if person.spirits > 0 { <Flowers/> }
  if person.spirits < 0 { <RainCloud/> }
}

fn roof_outline(looks: Int) -> Text {
  if looks / 15 % 2 == 0 { "M-22-32 0-52 22-32Z" } else { "M-22-32-13-48H13L22-32Z" }
}

// Shops have an awning, workshops have wide doors, and the professions have a brass plate.
view Frontage(trade: Trade) {
  <g class="frontage {trade.name}">
    match trade.calling {
      :shop => {
        <rect class="window" x="-14" y="-13" width="16" height="10"/>
        <rect class="paint" x="6" y="-13" width="8" height="13"/>
        <path class="paint" d="M-17-19H17L20-12H-20Z"/>
        <path
          class="stripes"
          d="M-11-18.5-13-12.5M-3.5-18.5-4-12.5M3.5-18.5 4-12.5M11-18.5 13-12.5"
        />
      }
      :craft => <path class="paint" d="M-11 0V-11Q0-21 11-11V0ZM0-16V0"/>
      :profession => {
        <path class="paint" d="M-5 0V-12A5 5 0 0 1 5-12V0Z"/>
        <rect class="brass" x="8" y="-12" width="6" height="4"/>
        <rect class="window" x="-14" y="-14" width="6" height="8"/>
      }
    }
  </g>
}

view Animal(pet: Pet) {
  <g class="animal {pet.name}" transform="translate(24 1)">
    match pet {
      :cat => <path d="M-4 0Q-5-6-2-8L-3.5-15-.5-13H1.5L4-15 3.5-8Q6-5 4-1.5Q8-2 7-7L8.5-7Q10 0 3 0Z"/>
      :dog => <path d="M-7 0V-7L-9-11-8-11.5-5-8H1L2-13H5L9-11V-9L5-8V0H3V-3.5H-4.5V0Z"/>
      :parrot => {
        <path class="perch" d="M1 0V-8M-3-8H5"/>
        <path d="M-4-3-1-14Q-1-19 2.5-19Q5-19 6-15.5L4-16Q5-10 1-8Z"/>
      }
      :hens => {
        <path d="M-6-10-2-7H1Q1-12 4-12Q6-12 7.5-9.5L6-9Q7-2 1-2V0H0V-2Q-6-2-6-10Z"/>
        <circle class="comb" cx="4" cy="-12.5" r="1.5"/>
      }
    }
  </g>
}

view Flowers() {
  <g class="flowers">
    <path d="M-23 1V-10M-18 2V-6"/>
    <circle cx="-23" cy="-12" r="3"/>
    <circle cx="-18" cy="-7" r="2.5"/>
  </g>
}

view RainCloud() {
  <g class="rain-cloud" transform="translate(21 -55)">
    <path class="cloud" d="M-7 3A4 4 0 0 1-6-4A5.5 5.5 0 0 1 4-4A3.6 3.6 0 0 1 6 3Z"/>
    <path class="rain" d="M-4 6-5 10M0 6-1 10M4 6 3 10"/>
  </g>
}
