import ./details { Edits }
import ./samples { a_year_of_play, all_cut, only_baker, sample_column }

test "the totals add up over the columns" {
  columns = [sample_column(only_baker), sample_column(Edits {}), sample_column(only_baker)]
  expect totals_of(columns) == Totals { mistaken: 6, mended: 2, harmed: 4, exposed: 1 }
  expect (columns_touching(columns, 0).size, columns_touching(columns, 1).size) == (3, 2)
}

test "the prizes go to those who earned them most often" {
  // Only Mr Mudge mistakes the first of these, and the three other bakers the second.
  columns = [sample_column(Edits { pet: :blurred, temper: :blurred }), sample_column(only_baker)]
  expect most_suggestible(columns) == Winner { house: 1, times: 2 }
  expect most_followed(columns)?.draft.edits == only_baker
  expect most_put_upon([sample_column(all_cut), sample_column(only_baker)])
    == Winner { house: 3, times: 2 }
}

test "a year of nothing but exposures has no prizes" {
  columns = [sample_column(Edits {})]
  expect most_suggestible(columns) is none and most_put_upon(columns) is none
  expect most_followed(columns) is none
}

// The first house with the highest tally.
fn plain_winner(tallies: [Int]) -> Winner? {
  most = tallies.max() else 0
  if most == 0 { return none }
  Winner { house: House(tallies.find(most) else panic("it's one of them")), times: most }
}

test "a year's totals and prizes are what a plain tally makes them" (seed: Int) {
  columns = a_year_of_play(seed).columns
  var mistakes = List.filled(40, 0), harms = List.filled(40, 0), touches = List.filled(40, 0)
  var mended = 0, exposed = 0, readers_each_week = List<Int>()
  for column in columns {
    before = mistakes.sum()
    for house, role in column.roles {
      has_run_out = column.tray[house]?.since == column.week - 4
      if role != :bystander or has_run_out { touches[house] += 1 }
      if role is :took_personally(_) and house != column.draft.writer { mistakes[house] += 1 }
      if role is :took_personally(:worsened) | :inherited(_) { harms[house] += 1 }
      if role == :took_personally(:mended) { mended += 1 }
      if role == :took_personally(:exposed) { exposed += 1 }
    }

    readers_each_week.push(mistakes.sum() - before)
  }

  expect totals_of(columns)
    == Totals { mistaken: mistakes.sum(), mended, harmed: harms.sum(), exposed }
  expect houses().map(house => times_mistaken(columns, house)) == mistakes
  expect houses().map(house => Int(columns_touching(columns, house).size)) == touches
  expect most_suggestible(columns) == plain_winner(mistakes)
  expect most_put_upon(columns) == plain_winner(harms)
  expect most_followed(columns)?.week
    == readers_each_week.find(readers_each_week.max() else 0).map(at => at + 1)
}
