import random
import ./samples { all_cut, only_baker, sample_column, sample_town }
import ./town { generate }

fn outcomes(column: Column) -> List<(Int, Outcome)> {
  column.responses().map(response => (Int(response.house), response.outcome))
}

test "a letter that fits nobody else exposes its writer" {
  expect outcomes(sample_column(Edits {})) == [(0, :exposed)]
}

test "one other reader is enough to hide the writer" {
  column = sample_column(Edits { pet: :blurred, temper: :blurred })
  expect outcomes(column) == [(0, :mended), (1, :passed_on)]
}

test "the same advice works on each reader's own trouble" {
  expect outcomes(sample_column(only_baker))
    == [(0, :mended), (1, :passed_on), (2, :unchanged), (3, :worsened)]
}

test "a trouble that's passed on goes to one bystander" {
  column = sample_column(only_baker)
  heir = column.response_of(1)?.heir else panic("the lodger went nowhere")
  expect heir >= 4
  expect column.roles.count(role => role is :inherited(_)) == 1
}

test "with everything cut, the whole town acts, and there's nobody to pass a trouble to" {
  column = sample_column(all_cut)
  expect column.mistaken_readers().size == 39
  expect column.responses().all(response => response.heir is none)
}

test "two lodgers are passed on, and the one bystander who has none gets just the first" {
  var people = sample_town()
  for house in 4..39 { people[house].situation.trouble = :lodger }
  people[0].situation.temper = :timid
  var rng = random.new(1)
  draft = Draft { writer: 0, edits: only_baker, reply: Reply { counsel: :bill, manner: :writing } }
  column = publish(1, people, draft, edit rng)
  expect outcomes(column)[..2] == [(0, :passed_on), (1, :passed_on)]
  expect column.response_of(0)?.heir == 39 and column.response_of(1)?.heir is none
}

// This goes straight from the pencil's marks to a reader's facts, without any Detail.
fn is_alike<T: Equal, G: Equal>(
  treatment: details.Treatment,
  mine: (T, G),
  theirs: (T, G),
) -> Bool {
  match treatment {
    :kept => mine.0 == theirs.0
    :blurred => mine.1 == theirs.1
    :cut => true
  }
}

test "the mistaken readers are those that a plain comparison finds" (seed: Int, draft: Draft) {
  var rng = random.new(seed)
  people = generate(edit rng)
  (edits, a) = (draft.edits, people[draft.writer].situation)
  alike = houses().filter(house => {
    b = people[house].situation
    house != draft.writer
      and is_alike(edits.street, (a.street, a.street.bank), (b.street, b.street.bank))
      and is_alike(edits.trade, (a.trade, a.trade.calling), (b.trade, b.trade.calling))
      and is_alike(edits.pet, (a.pet, a.pet.coat), (b.pet, b.pet.coat))
      and is_alike(edits.trouble, (a.trouble, a.trouble.circle), (b.trouble, b.trouble.circle))
      and is_alike(edits.temper, (a.temper, a.temper.skin), (b.temper, b.temper.skin))
  })

  column = publish(1, people, draft, edit rng)
  expect column.mistaken_readers().map(response => response.house) == alike
  expect column.is_writer_exposed() == alike.is_empty()
}
