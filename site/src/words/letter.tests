import ../rules/details { Edits, printed_details }
import ../rules/facts { Situation }
import ../rules/samples { all_cut, sample_town }

fn printed(edits: Edits) -> Text {
  plain = Letter {
    opening: "Help.",
    leads: Topic.all.map(topic => Text(leads(topic)[0])),
    question: "Well?",
    pen_name: "",
    postscript: "",
  }

  plain.body(printed_details(sample_town()[0].situation, edits))
}

test "a letter is printed with just the details that were left in" {
  expect printed(Edits {})
    == "Help. I live in Mill Lane. I am a baker. I keep a cat. I am plagued by my lodger, who neither pays nor leaves. The person who vexes me is dreadfully proud. Well?"
  expect printed(Edits { street: :blurred, trade: :cut, trouble: :blurred, temper: :cut })
    == "Help. I live north of the river. I keep a cat. I am plagued by someone under my own roof. Well?"
  expect printed(all_cut) == "Help. Well?"
}

test "no two details read alike" (a: Detail, b: Detail) {
  expect (phrase(a) == phrase(b)) == (a == b)
}

test "the printed words around the details don't depend on the writer's situation" (
  other: Situation,
) {
  writer = sample_town()[0]
  (theirs, anothers) =
    (letter_from(writer, 3), letter_from(Person { ..writer, situation: other }, 3))
  expect theirs.body([]) == anothers.body([]) and theirs.pen_name == anothers.pen_name
}
