// A way to let some weeks go by.
import widgets/toasts
import ../office
import ../rules/year { weeks_in_year }
import ./question

const short_holiday = 4

action leave_for(weeks: Int) {
  skip if running

  from = office.year.next_issue()
  columns = weeks.with_noun("column", "columns")
  is_meant = await question.ask(
    "Leave Cyril in charge?",
    detail: "The office boy will write {columns} in your name. He is fourteen.{left_behind()}",
    accept: "Go on holiday",
    decline: "Stay",
  )
  if is_meant and office.take_holiday(from, from.week + weeks) {
    toasts.show("Cyril wrote {columns}. See the scrapbook for the damage.")
  }
}

fn left_behind() -> Text {
  waiting = office.pending.size
  begun = office.year.postbag.count(house => office.work_on(house).is_begun())
  var warnings = ""
  if waiting > 0 {
    warnings += " {waiting.with_noun("person is", "people are")} waiting in the tray."
  }

  if begun > 0 {
    warnings += " Your work on {begun.with_noun("begun letter", "begun letters")} will be cleared."
  }

  warnings
}

pub view Holiday() {
  live weeks_left = weeks_in_year - office.year.columns.size

  <div class="holiday">
    <span>"Or take a holiday:"</span>
    if @weeks_left > short_holiday {
      <button class="quiet small" on.click={leave_for(short_holiday)}>
        "For {short_holiday} weeks"
      </button>
    }
    <button class="quiet small" on.click={leave_for(@weeks_left)}>
      "For the rest of the year"
    </button>
  </div>
}
