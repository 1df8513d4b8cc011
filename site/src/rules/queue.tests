import ./advice { Counsel, Reply }
import ./column { Draft }
import ./details { Edits }
import ./samples
import ./year { Year }

test "an exposed writer doesn't write again for half a year" {
  reply = Reply { counsel: :cake, manner: :tea }
  var year = Year(7)
  writer = year.postbag[0]
  _ = year.print(Draft { writer, edits: Edits {}, reply })
  expect year.columns[0].is_writer_exposed()
  for _ in 0..26 {
    expect not year.postbag.has(writer)
    _ = year.print(Draft { writer: year.postbag[0], edits: samples.only_baker, reply })
  }
}

test "there are still three letters when the town is down to two troubles" {
  var year = Year(90)
  while not year.is_over() {
    expect Set.of(year.postbag).size == 3
    expect year.postbag.all(house => year.town[house].is_trouble_known)

    // Between them, these shift every trouble but a ladder and an admirer.
    counsel = if year.week() % 2 == 0 { Counsel.locks } else { :job }
    advice = Reply { counsel, manner: :tea }
    expect year.print(Draft { writer: year.postbag[2], edits: samples.all_cut, reply: advice })
  }

  expect Set.of(year.town.map(person => person.situation.trouble)).size == 2
}
