// The desk while a letter is being edited and answered.
import ../office
import ../rules/details { printed_details }
import ../rules/forecast { Forecast, forecast }
import ../rules/town { House, houses }
import ../words/letter { letter_from }
import ./blue_pencil { MarkedLetter }
import ./outlook { Outlook }
import ./town_map { Mark, TownMap }

pub view Editor(house: House) {
  live writer = office.year.town[house]
  live letter = letter_from(@writer, office.year.week())
  live details = printed_details(@writer.situation, office.desk.edits)
  live foreseen = forecast(office.year.town, house, @details)
  live marks =
    houses().map(other => if other == house { Mark.writer } else { mark_for(other, @foreseen) })

  <div class="spread">
    <section class="sheet step">
      <header>
        <h2>"1. Take out what would give the writer away"</h2>
        <button class="link" on.click={office.put_letter_back()}>"Put it back"</button>
      </header>
      <MarkedLetter writer={@writer} letter={@letter} edits={office.desk.edits}/>
      <Outlook town={office.year.town} writer={@writer.name()} forecast={@foreseen}/>
    </section>
    <aside><TownMap town={office.year.town} week={office.year.week()} marks={@marks}/></aside>
  </div>
}

fn mark_for(house: House, foreseen: Forecast) -> Mark {
  if foreseen.sure.has(house) { return :sure }
  if foreseen.possible.has(house) { :possible } else { :ruled_out }
}
