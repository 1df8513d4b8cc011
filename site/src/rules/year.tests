import ./advice { Reply }
import ./details { Edits }
import ./town { houses }

const reply = Reply { counsel: :cake, manner: :tea }

test "there are three letters on three troubles, every week for 52 weeks" (
  seed: Int,
  edits: Edits,
  advice: Reply,
) {
  var year = Year(seed)
  for week in 1..=52 {
    expect year.week() == week and not year.is_over()
    expect Set.of(year.postbag.map(house => year.town[house].situation.trouble)).size == 3
    expect year.postbag.all(house => year.town[house].is_trouble_known)
    expect year.print(Draft { writer: year.postbag[week % 3], edits, reply: advice })
  }

  expect year.is_over() and year.postbag.is_empty()
  expect year.columns.map(column => column.week) == List.filled_by(52, i => i + 1)
}

test "a letter that isn't in the postbag can't be answered" {
  var year = Year(1)
  stranger = houses().first_where(house => not year.postbag.has(house)) else panic("all wrote")
  expect not year.print(Draft { writer: stranger, edits: Edits {}, reply })
  expect year.week() == 1
}
