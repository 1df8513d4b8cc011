import random
import ../rules/advice { Reply }
import ../rules/column { Draft, publish }
import ../rules/samples { a_year_of_play, only_baker, quiet_and_busy_years, sample_town }
import ../rules/tray { empty_tray }
import ./phrases { mentions, troubles_in }

// Each of these says that no advice has come.
const neglect_cues: List<Str> = [
  "went unanswered", "waited ever since", "left me to it", "no remedy has followed",
  "nobody has called", "left the matter",
]

// This looks back four columns, to see what was done to them then and what they have done since.
fn expect_true_cancellation(columns: [Column], at: Int, house: House) {
  (column, cause) = (columns[at], columns[at - 4])
  letter = cancellation(column, house)
  expect letter.notice.contains("cancel") and letter.reason.contains(" {date_of(cause.week)}")

  // The column that passed someone over can be their answer, but the one that harmed them can't.
  from_week = if cause.roles[house].is_harmed() { at - 3 } else { at - 4 }
  has_had_advice = columns[from_week..=at].any(other => other.roles[house] is :took_personally(_))
  expect mentions(letter.reason, neglect_cues) == not has_had_advice
  expect letter.reason.contains("did no good") == has_had_advice

  said = ["answer", "worse", "landed"].filter(cue => letter.reason.contains(cue))
  named = column.town.map(person => person.name()).filter(name => letter.reason.contains(name))
  if cause.roles[house] is :inherited(from) {
    expect said == ["landed"] and named == [cause.town[from].name()]
    expect troubles_in(letter.reason) == [cause.town[from].situation.trouble]
  } else if cause.roles[house] == :took_personally(:worsened) {
    expect said == ["worse"] and named.is_empty()
    expect troubles_in(letter.reason) == [cause.town[house].situation.trouble]
  } else {
    expect said == ["answer"] and named.is_empty() and cause.passed_over.has(house)
    expect letter.reason.contains("went unanswered") == not has_had_advice
  }
}

test "a cancellation says why its sender waited, since when, and whether advice came" (seed: Int) {
  for year in quiet_and_busy_years(seed) {
    for at, column in year.columns {
      for house in leavers(column, :gave_up) { expect_true_cancellation(year.columns, at, house) }
    }
  }
}

test "the first five cancellations of a week open differently" (seed: Int) {
  for column in a_year_of_play(seed).columns {
    notices_given = leavers(column, :gave_up).map(house => cancellation(column, house).notice)
    expect Set.of(notices_given).size == min(5, notices_given.size)
  }
}

// Random years seldom have someone write again so soon.
test "someone who wrote again while they waited, and was printed, has had an answer" {
  var tray = empty_tray(), rng = random.new(1)
  tray[0] = Wait { grievance: :passed_over, since: 1 }
  draft = Draft { writer: 0, edits: only_baker, reply: Reply { counsel: :cake, manner: :flattery } }
  column = publish(5, sample_town(), draft, edit rng, tray: tray)
  expect leavers(column, :gave_up) == [0]
  expect cancellation(column, 0).reason.contains("my letter of 1 January did no good")
}
