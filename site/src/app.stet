import ./rules/year { Year }
import ./views/town_map { TownMap }

var year = Year(1)

view Page() {
  <main class="light"><TownMap town={@year.town} week={@year.week()}/></main>
}
