import ./advice { Counsel, Reply }
import ./details { Edits }
import ./samples

const reply = Reply { counsel: :cake, manner: :tea }

test "there are three letters on three troubles, every week for 52 weeks" (
  seed: Int,
  edits: Edits,
  advice: Reply,
) {
  var year = Year(seed)
  for week in 1..=52 {
    expect year.week() == week and not year.is_over()
    expect Set.of(year.postbag.map(house => year.town[house].situation.trouble)).size == 3
    expect year.postbag.all(house => year.town[house].is_trouble_known)
    expect year.print(Draft { writer: year.postbag[week % 3], edits, reply: advice })
  }

  expect year.is_over() and year.postbag.is_empty()
  expect year.columns.map(column => column.week) == List.filled_by(52, i => i + 1)
}

test "a letter that isn't in the postbag can't be answered" {
  var year = Year(1)
  stranger = houses().first_where(house => not year.postbag.has(house)) else panic("all wrote")
  expect not year.print(Draft { writer: stranger, edits: Edits {}, reply })
  expect year.week() == 1
}

test "an exposed writer doesn't write again for half a year" {
  var year = Year(7)
  writer = year.postbag[0]
  _ = year.print(Draft { writer, edits: Edits {}, reply })
  expect year.columns[0].is_writer_exposed()
  for _ in 0..26 {
    expect not year.postbag.has(writer)
    _ = year.print(Draft { writer: year.postbag[0], edits: samples.only_baker, reply })
  }
}

test "there are still three letters when the town is down to two troubles" {
  var year = Year(90)
  while not year.is_over() {
    expect Set.of(year.postbag).size == 3
    expect year.postbag.all(house => year.town[house].is_trouble_known)

    // Between them, these shift every trouble but a ladder and an admirer.
    counsel = if year.week() % 2 == 0 { Counsel.locks } else { :job }
    advice = Reply { counsel, manner: :tea }
    expect year.print(Draft { writer: year.postbag[2], edits: samples.all_cut, reply: advice })
  }

  expect Set.of(year.town.map(person => person.situation.trouble)).size == 2
}
