const answer = Draft { writer: 0, edits: Edits {}, reply: Reply { counsel: :bill, manner: :tea } }

test "a draft that's sent twice is printed once" {
  var game = Game {}
  game.send_to_press(answer)
  game.send_to_press(answer)
  expect game.drafts == [answer]
}

test "play goes on after a saved draft that can't be printed" {
  var game = Game { drafts: [Draft { ..answer, writer: 1 }] }
  game.send_to_press(answer)
  expect game.drafts == [answer]
}
