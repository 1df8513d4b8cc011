// Everything on the map but the houses, and where the houses stand.
import ../rules/facts { Street }
import ../rules/town { House, houses_per_street }

pub const map_width = 640
pub const map_height = 590

table street_y(street: Street) -> Int {
  :church_walk => 146
  :mill_lane   => 256
  :goose_green => 436
  :pudding_row => 546
}

// The High Street runs between the fifth and sixth houses of every street.
pub fn doorstep(house: House) -> (Int, Int) {
  place = house % houses_per_street
  x = 34 + place * 58 + (if place >= 5 { 44 } else { 0 })
  (x, street_y(Street.all[house / houses_per_street]))
}

table season(week: Int) -> Literal {
  10..=21 => "spring"
  22..=35 => "summer"
  36..=48 => "autumn"
  else    => "winter"
}

const trees = [
  (26, 58), (48, 52), (180, 50), (432, 52), (456, 58), (606, 50), (212, 302), (470, 350), (26, 350),
  (596, 298),
]

pub view Scenery(week: Int) {
  <g class="scenery {season(week)}" aria-hidden="true">
    <rect class="sky" width={map_width} height="70"/>
    <path class="hills" d="M0 44Q90 14 200 40T420 36T640 30V80H0Z"/>
    <path class="ground" d="M0 62Q160 48 320 60T640 56V{map_height}H0Z"/>
    <path class="river" d="M-10 312Q80 296 170 316T350 316T520 314T660 318"/>
    <path class="ripples" d="M30 306h18M128 310h14M226 326h20M392 304h16M560 324h20"/>
    <path class="road" d="M318 62V{map_height}"/>
    <path class="bridge" d="M303 296q5 24 0 48M333 296q-5 24 0 48"/>
    for street in Street.all {
      <path class="road" d="M0 {street_y(street) + 11}H{map_width}"/>
      <text class="street-name" x="318" y={street_y(street) + 15}>{street.label}</text>
    }
    <text class="river-name" x="436" y="312">"River Natter"</text>
    <Church/>
    for i, (x, y) in trees key i {
      <g transform="translate({x} {y})">
        <path class="trunk" d="M0 0V-10"/>
        <path class="leaves" d="M-6-7A6 6 0 0 1-7-18A7 7 0 0 1 7-18A6 6 0 0 1 6-7Z"/>
      </g>
    }
  </g>
}

view Church() {
  <g class="church" transform="translate(318 68)">
    <path d="M9 0V-18H42V0ZM-10 0V-34H10V0Z"/>
    <path class="slate" d="M-12-34 0-62 12-34ZM10-18V-28H38L45-18Z"/>
    <path
      class="slate"
      d="M-4 0V-8A4 4 0 0 1 4-8V0ZM18-5v-6a2 2 0 0 1 4 0v6ZM30-5v-6a2 2 0 0 1 4 0v6Z"
    />
    <circle cy="-24" r="4"/>
  </g>
}
