test "the counsel has to suit the trouble, and the manner the temper" {
  proud_lodger = Situation {
    street: :mill_lane,
    trade: :baker,
    pet: :cat,
    trouble: :lodger,
    temper: :proud,
  }

  expect outcome_of(:bill, :flattery, proud_lodger) == :mended
  expect outcome_of(:bill, :vicar, proud_lodger) == :passed_on
  expect outcome_of(:cake, :flattery, proud_lodger) == :unchanged
  expect outcome_of(:cake, :vicar, proud_lodger) == :worsened
}

test "a reply ends with the player's own words, if there are any" {
  reply = Reply { counsel: :locks, manner: :vicar }
  expect reply.text() == "Change the locks. If they ask why, send for the vicar."
  expect Reply { ..reply, own_words: "Chin up!" }.text()
    == "Change the locks. If they ask why, send for the vicar. Chin up!"
}
