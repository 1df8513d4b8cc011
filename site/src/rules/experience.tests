import ./details { Edits }
import ./samples { all_cut, only_baker, sample_column }

test "only what has been seen to work is remembered" {
  few = experience_of([sample_column(only_baker)])
  expect few.troubles_shifted_by(:bill) == [:lodger] and few.troubles_shifted_by(:locks) == []
  expect few.tempers_soothed_by(:flattery) == [:proud]
  expect experience_of([sample_column(all_cut)]).tempers_soothed_by(:flattery) == [:proud, :brazen]
}

test "an exposure teaches nothing" {
  expect experience_of([sample_column(Edits {})]) == Experience {}
}
