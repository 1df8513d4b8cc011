import ../office
import ../rules/sales { circulation }
import ../rules/year { weeks_in_year }
import ../words/calendar { date_of }
import ./portrait { AuntPrudence }

pub view Masthead() {
  live week = office.year.week()

  <header class="masthead">
    <AuntPrudence/>
    <hgroup>
      <h1>"Dear Aunt Prudence"</h1>
      <p>"Every Friday in the Little Tattling Gazette"</p>
    </hgroup>
    <dl>
      <div>
        <dt>{date_of(@week)}</dt>
        <dd class="week">
          if office.year.is_over() { "Year’s end" } else { "Week {@week} of {weeks_in_year}" }
        </dd>
      </div>
      <div>
        <dt>"Circulation"</dt>
        <dd class="circulation">{circulation(office.year.columns).with_commas()}</dd>
      </div>
    </dl>
  </header>
}
