import ./samples { a_year_of_play }

test "a draft is said to reach just the others in the tray who then act on it" (seed: Int) {
  var year = Year(seed)
  for column in a_year_of_play(seed).columns {
    expect reached_in_tray(year, column.draft.writer, column.details).sorted()
      == column.mistaken_readers()
        .map(reader => reader.house)
        .filter(house => year.tray[house] is not none)
    expect year.print(column.draft)
  }
}
