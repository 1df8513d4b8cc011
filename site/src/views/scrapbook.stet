// The year's columns, pasted in and annotated.
import widgets/dialog
import ../office
import ../rules/column { Column }
import ../rules/review { columns_touching, totals_of }
import ../rules/town { House, houses }
import ../words/calendar { date_of }
import ./new_year { NewYearButton }
import ./replies { Replies }
import ./scrap { Scrap }

pub view Scrapbook() {
  var followed: House? = none
  var opened_week: Int? = none
  live shown = if @followed is some(house) {
    columns_touching(office.year.columns, house)
  } else {
    office.year.columns
  }

  <div class="scrapbook">
    <header>
      <h2>"My scrapbook, and who really acted"</h2>
      if not office.year.columns.is_empty() { <PersonPicker house={edit @followed}/> }
    </header>
    if office.year.columns.is_empty() {
      <p class="blank">
        "Nothing is pasted in yet. Every column that you print will be kept here."
      </p>
    } else {
      <Figures columns={office.year.columns}/>
      if @shown.is_empty() { <p class="blank">"No column has touched them yet."</p> }
      <div class="scraps">
        for column in @shown key column.week {
          <Scrap column={column} followed={@followed} on.open={@opened_week = column.week}/>
        }
      </div>
    }
  </div>
  if not office.year.columns.is_empty() {
    <footer>
      <button class="quiet" on.click={Window.print()}>"Print the scrapbook"</button>
      <NewYearButton/>
    </footer>
  }
  if office.year.columns.first_where(column => column.week == @opened_week) is some(column) {
    <Bundle column={column} on.close={@opened_week = none}/>
  }
}

view PersonPicker(edit house: House?) {
  <label>
    "Follow"
    <select aria-label="Follow" value={edit @house}>
      <option value="">"the whole town"</option>
      for other in houses().sorted_by(each => office.year.town[each].surname) {
        <option value={other}>{office.year.town[other].name()}</option>
      }
    </select>
  </label>
}

view Figures(columns: [Column]) {
  live totals = totals_of(columns)

  <dl class="figures">
    <div><dt>"Columns"</dt><dd>{columns.size}</dd></div>
    <div><dt>"Mistaken identities"</dt><dd>{@totals.mistaken}</dd></div>
    <div><dt>"Troubles mended"</dt><dd>{@totals.mended}</dd></div>
    <div><dt>"Left worse off"</dt><dd>{@totals.harmed}</dd></div>
    <div><dt>"Writers exposed"</dt><dd>{@totals.exposed}</dd></div>
  </dl>
}

// All the post that one column brought.
view Bundle(column: Column, on.close) {
  <dialog.Dialog class="bundle" aria-labelledby="bundle-title" on.close={on.close()}>
    <div class="papers">
      <header>
        <h2 id="bundle-title">"Replies to the column of {date_of(column.week)}"</h2>
        <button class="quiet" on.click={on.close()}>"Close"</button>
      </header>
      <Replies column={column}/>
    </div>
  </dialog.Dialog>
}
