import ../office
import ./question

action start_afresh() {
  skip if running

  is_meant = await question.ask(
    "Throw out this scrapbook?",
    detail: "A new year begins with new townspeople, and this year’s columns can’t be got back.",
    accept: "Throw it out",
    decline: "Keep it",
    is_destructive: true,
  )
  if is_meant { office.begin_new_year() }
}

pub view NewYearButton() {
  <button class="quiet" on.click={start_afresh()}>"Begin a new year"</button>
}
