const baker = Situation {
  street: :mill_lane,
  trade: :baker,
  pet: :cat,
  trouble: :lodger,
  temper: :proud,
}

test "the pencil keeps, blurs or cuts each detail" {
  edits = Edits { street: :blurred, trade: :cut, trouble: :blurred, temper: :cut }
  expect printed_details(baker, edits) == [:bank(:north), :pet(:cat), :circle(:household)]
}

test "one detail that doesn't fit is enough to rule a reader out" {
  details = printed_details(baker, Edits {})
  expect all_fit(details, baker)
  expect not all_fit(details, Situation { ..baker, pet: :dog })
}

test "a blurred detail fits the rest of its group, and nobody outside it" {
  details = printed_details(baker, Edits { trouble: :blurred })
  expect all_fit(details, Situation { ..baker, trouble: :sister })
  expect not all_fit(details, Situation { ..baker, trouble: :ladder })
}

test "taking more out never loses a reader" (
  writer: Situation,
  reader: Situation,
  edits: Edits,
  topic: Topic,
) {
  var vaguer = edits
  vaguer.set(topic, if edits.of(topic) == :kept { :blurred } else { :cut })
  if all_fit(printed_details(writer, edits), reader) {
    expect all_fit(printed_details(writer, vaguer), reader)
  }
}
