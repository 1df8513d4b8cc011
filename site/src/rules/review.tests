import ./details { Edits }
import ./samples { only_baker, sample_column }

test "the totals add up over the columns" {
  columns = [sample_column(only_baker), sample_column(Edits {}), sample_column(only_baker)]
  expect totals_of(columns) == Totals { mistaken: 6, mended: 2, harmed: 4, exposed: 1 }
  expect (columns_touching(columns, 0).size, columns_touching(columns, 1).size) == (3, 2)
}
