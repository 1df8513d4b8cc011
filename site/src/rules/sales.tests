import ./samples { only_baker, sample_column }

test "details and mended troubles sell copies, and harm loses them" {
  // Mrs Crumb is mended, Mr Spragg is worse off, and so is whoever gets Mr Mudge's lodger.
  edits = Edits { ..only_baker, street: :blurred }
  expect entries(sample_column(edits)).map(entry => (entry.reason, entry.copies()))
    == [(:kept, 4), (:blurred, 2), (:writer_helped, 10), (:harmed, -10)]
  expect worth_of_details(edits) == 6
}

test "an exposure earns nothing for its details" {
  expect net_copies(sample_column(Edits {})) == -25
}

test "the circulation adds up week by week, and recovers from nothing and not from a debt" {
  (good, bad) = (sample_column(only_baker), sample_column(Edits {}))
  expect circulations([good, bad]) == [500, 504, 479]
  expect circulation(List.filled(30, bad) + [good]) == 4
}
