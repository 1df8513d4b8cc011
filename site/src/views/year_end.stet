// The editor's reckoning, once all 52 columns are in.
import ../office
import ../rules/column { Column }
import ../rules/review { Winner, most_followed, most_put_upon, most_suggestible, total_leavers }
import ../rules/sales { circulation, circulations, opening_circulation }
import ../rules/town { House }
import ../words/calendar { date_of }
import ./circulation_chart { CirculationChart }
import ./marks { no_marks }
import ./new_year { NewYearButton }
import ./portrait { Portrait }
import ./town_map { TownMap }

table standing(copies: Int) -> (Str, Str) {
  ..=249      => ("A Public Nuisance", "The vicar has asked me to have a word.")
  250..=599   => ("A Well-Meaning Meddler", "Nobody can say that the town has been dull.")
  600..=1099  => ("A Sound Woman", "The proprietor has stopped asking what you are for.")
  1100..=1599 => ("A Pillar of the Community", "People now ask what you would say before they quarrel.")
  else        => ("A National Treasure", "There have been enquiries from London. I have said that you are dead.")
}

pub view YearEnd() {
  live columns = office.year.columns
  live copies = circulation(@columns)

  <div class="spread">
    <div class="papers">
      <section class="sheet reckoning">
        (title, remark) = standing(@copies)
        <hgroup><p>"The Editor finds you to be"</p><h2>{title}</h2></hgroup>
        <p class="typed">
          "Madam, we began the year selling {opening_circulation} copies, and end it selling {@copies.with_commas()}. {remark}"
        </p>
        <p class="typed tray-count">{account_of_tray(@columns, office.pending.size)}</p>
        <CirculationChart figures={circulations(@columns)}/>
        <ul>
          if most_suggestible(@columns) is some(winner) {
            <Prize title="Most suggestible" house={winner.house}>
              "took someone else’s advice {times(winner)}."
            </Prize>
          }
          if most_put_upon(@columns) is some(winner) {
            <Prize title="Most put upon" house={winner.house}>
              "was left worse off {times(winner)}."
            </Prize>
          }
          if most_followed(@columns) is some(column) {
            readers = column.mistaken_readers().size
            <Prize title="Most widely followed column" house={column.draft.writer}>
              "was in print on {date_of(column.week)}, and {readers.with_noun("other reader", "other readers")} acted."
            </Prize>
          }
        </ul>
      </section>
      <footer>
        <button class="onward" on.click={office.go_to(:scrapbook)}>"Open the scrapbook"</button>
        <NewYearButton/>
      </footer>
    </div>
    <aside>
      <TownMap town={office.year.town} week={office.year.week()} marks={no_marks()}>
        <p>"The town as you leave it. The cheerful have sunflowers, and the low have a cloud."</p>
      </TownMap>
    </aside>
  </div>
}

fn account_of_tray(columns: [Column], waiting: Int) -> Text {
  (settled, gave_up) = (total_leavers(columns, :settled), total_leavers(columns, :gave_up))
  left = if waiting == 0 { "" } else { " I am overlooking the {waiting} still waiting." }
  "Of those in your tray, {settled.with_noun("was", "were")} settled and {gave_up} gave up.{left}"
}

fn times(winner: Winner) -> Text {
  if winner.times == 1 { "once" } else { "{winner.times} times" }
}

view Prize(title: Str, house: House, children: view()) {
  live person = office.year.town[house]

  <li>
    <Portrait person={@person} mood={@person.spirits}/>
    <div><h3>{title}</h3><p><b>{@person.name()}</b>" " children()</p></div>
  </li>
}
