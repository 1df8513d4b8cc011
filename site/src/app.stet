import ./rules/town { houses }
import ./rules/year { Year }
import ./views/town_map { Mark, TownMap }

var year = Year(90)

view Page() {
  live marks = houses().map(house => if @year.postbag.has(house) { Mark.writer } else { :unmarked })

  <main class="light"><TownMap town={@year.town} week={@year.week()} marks={@marks}/></main>
}
