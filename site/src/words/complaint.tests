import ../rules/samples { a_year_of_play }
import ./phrases { troubles_in }

test "each heir complains of the trouble that they now have, and names just its giver" (seed: Int) {
  year = a_year_of_play(seed)
  for at, column in year.columns {
    after = year.columns.get(at + 1)?.town else year.town
    expect column.heirs().size == column.roles.count(role => role is :inherited(_))
    for heir in column.heirs() {
      letter = complaint(column, heir)
      expect column.roles[heir.house] == :inherited(heir.from)
      expect letter.quotation == column.draft.reply.text()
      expect troubles_in("{letter.opening} {letter.report}")
        == [after[heir.house].situation.trouble]
      for part in [letter.opening, letter.report] {
        expect after.map(person => person.name()).filter(name => part.contains(name))
          == [after[heir.from].name()]
      }
    }
  }
}

test "the first five complaints of a week open differently" (seed: Int) {
  for column in a_year_of_play(seed).columns {
    opened = column.heirs().map(heir => {
      complaint(column, heir).opening.replace(column.town[heir.from].name(), "")
    })

    for batch in opened.chunks(5) { expect Set.of(batch).size == batch.size }
  }
}
