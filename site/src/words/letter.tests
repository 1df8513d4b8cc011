import ../rules/details { Edits, printed_details }
import ../rules/facts { Situation }
import ../rules/samples { a_year_of_play, all_cut, sample_town }
import ../rules/town { houses }
import ./phrases { is_true_of, mentions, mentions_any_fact }

fn printed(edits: Edits) -> Text {
  plain = Letter {
    opening: "Help.",
    leads: Topic.all.map(topic => Text(leads(topic)[0])),
    question: "Well?",
    pen_name: "",
    postscript: "",
  }

  plain.body(printed_details(sample_town()[0].situation, edits))
}

test "a letter is printed with just the details that were left in" {
  expect printed(Edits {})
    == "Help. I live in Mill Lane. I am a baker. I keep a cat. I am plagued by my lodger, who neither pays nor leaves. The person who vexes me is dreadfully proud. Well?"
  expect printed(Edits { street: :blurred, trade: :cut, trouble: :blurred, temper: :cut })
    == "Help. I live north of the river. I keep a cat. I am plagued by someone under my own roof. Well?"
  expect printed(all_cut) == "Help. Well?"
}

test "no two details read alike" (a: Detail, b: Detail) {
  expect (phrase(a) == phrase(b)) == (a == b)
}

test "the printed words around the details don't depend on the writer's situation" (
  other: Situation,
) {
  writer = sample_town()[0]
  (theirs, anothers) =
    (letter_from(writer, 3), letter_from(Person { ..writer, situation: other }, 3))
  expect theirs.body([]) == anothers.body([]) and theirs.pen_name == anothers.pen_name
}

test "the printed words around the details name no fact that a reader could go by" {
  every_opening = openings(Past {}) + openings(Past { has_written: true })
  expect (every_opening + questions + pen_names).filter(words => mentions_any_fact(words)) == []
  for topic in Topic.all { expect not leads(topic).any(lead => mentions_any_fact(lead)) }
  expect mentions_any_fact("Forgive the blots, which are my lodger’s.")
}

test "those who act on a column are just those of whom its printed words are true" (seed: Int) {
  for column in a_year_of_play(seed).columns {
    letter = letter_from(column.writer(), column.week)
    body = letter.body(column.details)
    middle = body.strip_prefix(letter.opening)?.strip_suffix(letter.question) else panic("{body}")
    sentences = middle.split('.').list().filter(sentence => not sentence.is_blank())
    described = houses().filter(
      house => sentences.all(sentence => is_true_of(sentence, column.town[house].situation))
    )
    expect column.responses().map(response => response.house).sorted() == described
    expect column.is_writer_exposed() == (described == [column.draft.writer])
  }
}

table grievances(trouble: Trouble) -> [Str; 5] {
  :lodger   => ["eels", "settle up", "the staff", "lodger", "postal order"]
  :sister   => ["larder", "Easter", "armchair", "I am resting", "spelling"]
  :ladder   => ["sweet peas", "painted it", "lend it", "can see it", "gutter"]
  :trombone => ["four bars", "milk", "five in the morning", "tuba", "cow"]
  :admirer  => ["cantos", "rhymed", "gazelle", "pigeon", "to music"]
  :marrow   => ["greenhouse", "slugs", "the glass", "sleeping beside", "Gerald"]
}

test "a letter's private postscript is about its writer's own trouble" {
  for trouble in Trouble.all {
    for postscript in postscripts(trouble) {
      expect Trouble.all.filter(other => mentions(postscript, grievances(other))) == [trouble]
    }
  }
}
