import ./advice { Reply }
import ./details { Edits }

test "a year is the same when it's replayed, up to any draft that can't be printed" {
  reply = Reply { counsel: :cake, manner: :tea }
  var year = Year(7)
  for _ in 0..5 {
    _ = year.print(Draft {
      writer: year.postbag[0],
      edits: Edits { street: :cut, trade: :cut },
      reply,
    })
  }

  drafts = year.columns.map(column => column.draft)
  expect replay(7, drafts) == year
  expect replay(7, [drafts[0], drafts[0], drafts[1]]).week() == 2
}
