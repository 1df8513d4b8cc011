const answer = Draft { writer: 0, edits: Edits {}, reply: Reply { counsel: :bill, manner: :tea } }

test "a draft that's sent twice is printed once" {
  var game = Game {}
  game.send_to_press(answer)
  game.send_to_press(answer)
  expect game.drafts == [answer]
}

test "play goes on after a saved draft that can't be printed" {
  var game = Game { drafts: [Draft { ..answer, writer: 1 }] }
  game.send_to_press(answer)
  expect game.drafts == [answer]
}

test "a holiday keeps the player's columns, and stops at the end of the year" {
  var game = Game {}
  game.send_to_press(answer)
  game.take_holiday(4)
  expect game.drafts.map(draft => draft.is_by_office_boy) == [false, true, true]
  game.take_holiday(4)
  expect game.drafts.size == 3
  game.take_holiday(99)
  expect game.drafts.size == 52 and game.drafts[0] == answer
}
