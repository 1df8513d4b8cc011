import ./samples { all_cut }

const answer = Draft { writer: 0, edits: Edits {}, reply: Reply { counsel: :bill, manner: :tea } }

fn issue(week: Int) -> Issue { Issue { seed: first_seed, week } }

test "a draft that's sent twice is printed once" {
  var game = Game {}
  game.send_to_press(issue(1), answer)
  game.send_to_press(issue(1), answer)
  game.send_to_press(issue(2), answer)
  expect game.drafts == [answer]
}

test "it's printed once even when its writer is in the next postbag too" {
  var game = Game(seed: 12)
  first = replay(12, [])
  draft = Draft { ..answer, writer: first.postbag[0], edits: all_cut }
  game.send_to_press(first.next_issue(), draft)
  expect replay(12, game.drafts).postbag.has(draft.writer)
  game.send_to_press(first.next_issue(), draft)
  expect game.drafts == [draft]
}

test "play goes on after a saved draft that can't be printed" {
  var game = Game { drafts: [Draft { ..answer, writer: 1 }] }
  game.send_to_press(issue(1), answer)
  expect game.drafts == [answer]
}

test "a holiday keeps the player's columns, and stops at the end of the year" {
  var game = Game {}
  game.send_to_press(issue(1), answer)
  expect game.take_holiday(issue(2), 4)
  expect game.drafts.map(draft => draft.is_by_office_boy) == [false, true, true]
  expect not game.take_holiday(issue(2), 4) and not game.take_holiday(issue(4), 4)
  expect game.drafts.size == 3
  expect game.take_holiday(issue(4), 99)
  expect game.drafts.size == 52 and game.drafts[0] == answer
}
