import ../rules/samples { a_year_of_play }
import ./phrases { troubles_in }

// This looks back four columns, to see what was done to them then.
test "a cancellation says why its sender waited, and since when" (seed: Int) {
  columns = a_year_of_play(seed).columns
  for at, column in columns {
    for house in leavers(column, :gave_up) {
      (letter, cause) = (cancellation(column, house), columns[at - 4])
      expect letter.notice.contains("cancel") and letter.reason.contains(" {date_of(cause.week)}")

      said = ["went unanswered", "worse", "landed"].filter(cue => letter.reason.contains(cue))
      named = column.town.map(person => person.name()).filter(name => letter.reason.contains(name))
      if cause.roles[house] is :inherited(from) {
        expect said == ["landed"] and named == [cause.town[from].name()]
        expect troubles_in(letter.reason) == [cause.town[from].situation.trouble]
      } else if cause.roles[house] == :took_personally(:worsened) {
        expect said == ["worse"] and named.is_empty()
        expect troubles_in(letter.reason) == [cause.town[house].situation.trouble]
      } else {
        expect said == ["went unanswered"] and named.is_empty() and cause.passed_over.has(house)
      }
    }
  }
}

test "the first five cancellations of a week open differently" (seed: Int) {
  for column in a_year_of_play(seed).columns {
    notices_given = leavers(column, :gave_up).map(house => cancellation(column, house).notice)
    expect Set.of(notices_given).size == min(5, notices_given.size)
  }
}
