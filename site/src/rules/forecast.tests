import ./details { Edits, printed_details }
import ./samples { only_baker, sample_town }

// Of the three other bakers, Mr Mudge has confided his lodger and Miss Quill her sister.
fn forecast_for(edits: Edits) -> Forecast {
  var people = sample_town()
  people[1].is_trouble_known = true
  people[2].is_trouble_known = true
  forecast(people, 0, printed_details(people[0].situation, edits))
}

test "public details leave no doubt" {
  expect forecast_for(only_baker) == Forecast { sure: [1, 2, 3], possible: [] }
}

test "a private detail leaves doubt only about those who haven't confided" {
  expect forecast_for(Edits { ..only_baker, trouble: :kept })
    == Forecast { sure: [1], possible: [3] }
}

test "the cover is safe, risky or blown" {
  expect forecast_for(only_baker).cover() == :safe
  expect forecast_for(Edits { pet: :cut }).cover() == :risky
  expect forecast_for(Edits {}).cover() == :blown
}
