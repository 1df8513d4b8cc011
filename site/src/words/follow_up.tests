import random
import ../rules/advice { Counsel, Reply }
import ../rules/column { Draft, publish }
import ../rules/details { Edits }
import ../rules/facts { Trouble }
import ../rules/samples { all_cut, only_baker, sample_column, sample_town }
import ../rules/town { generate }

fn letters(column: Column) -> List<FollowUp> {
  column.responses().map(response => follow_up(column, response))
}

test "each reader tells what the advice did to their own trouble" {
  column = sample_column(only_baker)
  heir = column.town[column.response_of(1)?.heir else panic("no heir")].name()
  expect letters(column).map(letter => letter.report) == [
    "I presented my lodger with a bill, itemised down to the soap. When my lodger asked why, I laid on the flattery with a trowel, and was graciously asked to go on. He had thought that it was all a present, and has settled up and gone to sea.",
    "I presented my lodger with a bill, itemised down to the soap. When my lodger asked why, I laid on the flattery with a trowel, and was begged, from behind a curtain, to stop. He has left in a huff, and is now not paying rent to {heir}.",
    "I presented my sister with a bill. When my sister asked why, I laid on the flattery with a trowel, and was graciously asked to go on. We have kissed and made up, and she has told me to go to bed.",
    "I sent the trombonist next door a bill for lost sleep. When my neighbour asked why, I laid on the flattery with a trowel, and was begged, from behind a curtain, to stop. He feels that he has now paid for the nights, and means to use them.",
  ]
}

test "a mistaken reader gives the printed details as evidence" {
  expect letters(sample_column(Edits { ..only_baker, street: :blurred }))[1].opening
    .ends_with("After all, I live north of the river and I am a baker. You said:")
  expect letters(sample_column(all_cut))[1].opening.contains("not a word that did not apply")
}

test "an exposed writer never got to follow the advice" {
  [letter] = letters(sample_column(Edits {})) else panic("only the writer should reply")
  expect letter.report.starts_with("I never had the chance, as my lodger had read it")
}

test "a trouble with no heir is said to have left town" {
  expect letters(sample_column(all_cut))[1].report.ends_with("to somebody in the next town.")
}

test "every follow-up quotes the whole reply" (seed: Int, draft: Draft) {
  var rng = random.new(seed)
  people = generate(edit rng)
  reply = draft.reply
  for letter in letters(publish(1, people, draft, edit rng)) {
    expect letter.quotation.starts_with("{reply.counsel.sentence} {reply.manner.sentence}")
    expect letter.quotation.ends_with(reply.own_words)
  }
}

test "no story is told twice" {
  all = Trouble.all.flat_map(trouble => Counsel.all.map(counsel => story(trouble, counsel)))
  expect Set.of(all.map(told => told.deed) + all.flat_map(told => told.endings)).size == 120
}

test "two readers in the same plight tell it differently" {
  var people = sample_town()
  people[1].situation = people[0].situation
  var rng = random.new(1)
  draft = Draft { writer: 0, edits: Edits {}, reply: Reply { counsel: :bill, manner: :flattery } }
  [first, second] = letters(publish(1, people, draft, edit rng)) else panic("two should reply")
  expect first.report != second.report and first.postscript != second.postscript
}
