import ./details { Edits }
import ./samples { all_cut, only_baker, sample_column }

test "the totals add up over the columns" {
  columns = [sample_column(only_baker), sample_column(Edits {}), sample_column(only_baker)]
  expect totals_of(columns) == Totals { mistaken: 6, mended: 2, harmed: 4, exposed: 1 }
  expect (columns_touching(columns, 0).size, columns_touching(columns, 1).size) == (3, 2)
}

test "the prizes go to those who earned them most often" {
  // Only Mr Mudge mistakes the first of these, and the three other bakers the second.
  columns = [sample_column(Edits { pet: :blurred, temper: :blurred }), sample_column(only_baker)]
  expect most_suggestible(columns) == Winner { house: 1, times: 2 }
  expect most_followed(columns)?.draft.edits == only_baker
  expect most_put_upon([sample_column(all_cut), sample_column(only_baker)])
    == Winner { house: 3, times: 2 }
}

test "a year of nothing but exposures has no prizes" {
  columns = [sample_column(Edits {})]
  expect most_suggestible(columns) is none and most_put_upon(columns) is none
  expect most_followed(columns) is none
}
