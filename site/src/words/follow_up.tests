import random
import ../rules/advice { Counsel, Outcome, Reply }
import ../rules/column { Draft, publish }
import ../rules/details { Edits, Topic }
import ../rules/facts { Pet, Situation, Trouble }
import ../rules/samples {
  a_year_of_play, quiet_and_busy_years, all_cut, only_baker, sample_column, sample_town,
}
import ../rules/saved_years { office_boy, one_exposure, reopened, two_troubles }
import ../rules/town { generate }
import ../rules/year { Year }
import ./calendar { date_of }
import ./phrases { is_true_of, mentions, troubles_in }
import ./remarks {
  Reception, closing_cues, edited_cues, unedited_cues, manners_in, pet_cues, receptions_in,
  remark_cues, remarks_in, takes_it_for_an_answer, unsuspected_cues, who_asks_why,
}
import ./stories { counsels_in, stories_ending }

fn letters(column: Column) -> List<FollowUp> {
  column.responses().map(response => follow_up(column, response))
}

test "each reader tells what the advice did to their own trouble" {
  column = sample_column(only_baker)
  heir = column.town[column.response_of(1)?.heir else panic("no heir")].name()
  expect letters(column).map(letter => letter.report) == [
    "I presented my lodger with a bill, itemised down to the soap. When my lodger asked why, I laid on the flattery with a trowel, and was graciously asked to go on. He had thought that it was all a present, and has settled up and gone to sea.",
    "I presented my lodger with a bill, itemised down to the soap. When my lodger asked why, I laid on the flattery with a trowel, and was begged, from behind a curtain, to stop. He has left in a huff, and is now not paying rent to {heir}.",
    "I presented my sister with a bill. When my sister asked why, I laid on the flattery with a trowel, and was graciously asked to go on. We have kissed and made up, and she has told me to go to bed.",
    "I sent the trombonist next door a bill for lost sleep. When my neighbour asked why, I laid on the flattery with a trowel, and was begged, from behind a curtain, to stop. He feels that he has now paid for the nights, and means to use them.",
  ]
}

test "a mistaken reader gives the printed details as evidence" {
  expect letters(sample_column(Edits { ..only_baker, street: :blurred }))[1].opening
    .ends_with("After all, I live north of the river and I am a baker. You said:")
  expect letters(sample_column(all_cut))[1].opening.contains("not a word that did not apply")
}

test "just a lodger or a sister is closed by a comma before the last “and”" (
  situation: Situation,
  draft: Draft,
) {
  var people = sample_town(), rng = random.new(1)
  people[draft.writer].situation = situation
  column = publish(1, people, draft, edit rng)
  needs_comma = situation.trouble is :lodger | :sister
    and draft.edits.trouble == :kept
    and draft.edits.temper != :cut
  for response in column.responses() {
    if response.house == draft.writer and response.outcome != :exposed { continue }
    opened = opening(column, response)

    // A reader's first words may have an ", and" of their own, and with all cut there is no list.
    facts = opened.cut_text("After all, ").1 else opened.cut_text("whole town that ").1 else ""
    expect facts.contains(", and ") == needs_comma
  }
}

test "a sister is closed by a comma too, even in a list of two" {
  var people = sample_town(), rng = random.new(1)
  people[0].situation.trouble = :sister
  edits = Edits { ..all_cut, trouble: :kept, temper: :kept }
  draft = Draft { writer: 0, edits, reply: Reply { counsel: :bill, manner: :tea } }
  expect letters(publish(1, people, draft, edit rng))[1].opening.ends_with(
    "After all, I am plagued by my sister, who came to stay and has taken command, and the person who vexes me is dreadfully proud. You said:"
  )
}

test "an exposed writer never got to follow the advice" {
  [letter] = letters(sample_column(Edits {})) else panic("only the writer should reply")
  expect letter.report.starts_with("I never had the chance, as my lodger had read it")
}

test "a trouble with no heir is said to have left town" {
  expect letters(sample_column(all_cut))[1].report.ends_with("to somebody in the next town.")
}

test "every follow-up quotes the whole reply" (seed: Int, draft: Draft) {
  var rng = random.new(seed)
  people = generate(edit rng)
  reply = draft.reply
  for letter in letters(publish(1, people, draft, edit rng)) {
    expect letter.quotation.starts_with("{reply.counsel.sentence} {reply.manner.sentence}")
    expect letter.quotation.ends_with(reply.own_words)
  }
}

test "no story is told twice" {
  all = Trouble.all.flat_map(trouble => Counsel.all.map(counsel => story(trouble, counsel)))
  expect Set.of(all.map(told => told.deed) + all.flat_map(told => told.endings)).size == 120
}

test "two readers in the same plight tell it differently" {
  var people = sample_town()
  people[1].situation = people[0].situation
  var rng = random.new(1)
  draft = Draft { writer: 0, edits: Edits {}, reply: Reply { counsel: :bill, manner: :flattery } }
  [first, second] = letters(publish(1, people, draft, edit rng)) else panic("two should reply")
  expect first.report != second.report and first.postscript != second.postscript
}

test "an unexposed writer opens differently in each of seven weeks running" {
  draft = Draft { writer: 0, edits: only_baker, reply: Reply { counsel: :bill, manner: :tea } }
  var rng = random.new(1), opened = Set<Text>()
  for week in 1..=7 {
    opened.add(letters(publish(week, sample_town(), draft, edit rng))[0].opening)
  }

  expect opened.size == 7
}

test "a writer is right about whether the pencil touched their letter" (edits: Edits) {
  // The writer has a double, and so is never exposed.
  var people = sample_town(), rng = random.new(1)
  people[1].situation = people[0].situation
  draft = Draft { writer: 0, edits, reply: Reply { counsel: :bill, manner: :tea } }
  opened = List.filled_by(7, i => letters(publish(i + 1, people, draft, edit rng))[0].opening)
  is_edited = Topic.all.any(topic => edits.of(topic) != :kept)
  expect opened.any(words => mentions(words, edited_cues)) == is_edited
  expect opened.any(words => mentions(words, unedited_cues)) == not is_edited
  expect Set.of(opened).size == 7
}

// Reads a follow-up, and expects each thing that it says to be what happened.
fn expect_true_account(column: Column, response: Response) {
  letter = follow_up(column, response)
  (reply, situation, outcome) = (column.draft.reply, response.person.situation, response.outcome)
  expect (counsels_in(letter.quotation), manners_in(letter.quotation))
    == ([reply.counsel], [reply.manner])
  expect letter.opening.contains("exactly one of me") == (outcome == :exposed)
  expect mentions(letter.opening, unsuspected_cues)
    == (response.house == column.draft.writer and outcome != :exposed)
  expect Outcome.all.filter(other => mentions(letter.closing, closing_cues(other))) == [outcome]
  expect Pet.all.filter(pet => mentions(letter.postscript, pet_cues(pet))) == [situation.pet]
  if outcome == :exposed {
    expect letter.report.starts_with(
      "I never had the chance, as {who_asks_why(situation.trouble)} "
    )
    expect remarks_in(letter.report) == [(situation.trouble, outcome)]
    return
  }

  (deed, some(rest)) = letter.report.cut_text(" When {who_asks_why(situation.trouble)} asked why, ")
    else panic("nobody asked why: {letter.report}")
  (explained, some(ending)) = rest.cut_text(". ") else panic("it has no ending: {letter.report}")
  expect (troubles_in(deed), counsels_in(deed)) == ([situation.trouble], [reply.counsel])

  reception = if outcome is :mended | :unchanged { Reception.well } else { :badly }
  expect manners_in(explained) == [reply.manner]
  expect receptions_in(explained) == [(reply.manner, situation.temper, reception)]

  if outcome is :mended | :worsened {
    expect stories_ending(ending) == [(situation.trouble, reply.counsel, outcome)]
  } else {
    expect remarks_in(ending) == [(situation.trouble, outcome)]
  }

  if outcome == :passed_on {
    heir = column.roles.find(:inherited(response.house)).map(house => column.town[house].name())
    expect ending.ends_with(
      "{remark_cues(situation.trouble, outcome)[0]} {heir else "somebody in the next town"}."
    )
  }
}

// The week picks among the ways of saying a thing, and no list of them is longer than eleven.
test "every story that can be told is of what happened" {
  trouble = each(Trouble.all)
  for temper in Temper.all {
    for counsel in Counsel.all {
      for manner in Manner.all {
        for week in 1..=11 {
          var people = sample_town()
          people[0].situation = Situation {
            ..people[0].situation,
            trouble,
            temper,
            pet: Pet.all[Int(manner)],
          }

          // The writer is exposed, or has an heir to hand, or has nobody to pass a trouble to.
          for edits in [Edits {}, only_baker, all_cut] {
            var rng = random.new(week)
            column = publish(
              week,
              people,
              Draft { writer: 0, edits, reply: Reply { counsel, manner } },
              edit rng,
            )
            expect_true_account(column, column.writers_response())
          }
        }
      }
    }
  }
}

test "every follow-up in a year of play is of what happened" (seed: Int) {
  for column in a_year_of_play(seed).columns {
    for response in column.responses() { expect_true_account(column, response) }
  }
}

test "a reader's evidence is each printed detail, and is true of them" (seed: Int, draft: Draft) {
  var rng = random.new(seed)
  people = generate(edit rng)
  column = publish(1, people, draft, edit rng)
  for response in column.responses() {
    is_exposed = response.outcome == :exposed
    if column.details.is_empty() or (response.house == draft.writer and not is_exposed) { continue }
    expect opening(column, response).contains(" {in_a_list(column.details.map(clause))}. ")
    expect column.details.all(detail => is_true_of(clause(detail), response.person.situation))
  }
}

// Plays the year again, to see whose letters were waiting, in the postbag or in the tray, when each
// column was written, and who had already written to say that theirs was answered.
fn expect_letters_remembered(played: Year) {
  var year = Year(played.seed), answered = Set<House>()
  for column in played.columns {
    // Whoever has left the tray, or is now in it for another reason, has no letter waiting there.
    answered.retain(house => year.tray[house]?.grievance == :passed_over)

    var first_sentences = Set<Text>()
    for response in column.responses() {
      opened = follow_up(column, response).opening
      is_passed_over = year.postbag.has(response.house) and response.house != column.draft.writer
      wait = year.tray[response.house]
      is_overdue = wait?.grievance == :passed_over and response.house != column.draft.writer
      expect takes_it_for_an_answer(opened) == (is_passed_over or is_overdue)
      expect opened.contains(" at last") == (is_overdue and not answered.has(response.house))
      expect opened.contains("further answer") == (is_overdue and answered.has(response.house))
      expect opened.contains("I have just posted") == (is_passed_over and is_overdue)
      if takes_it_for_an_answer(opened) or response.house == column.draft.writer {
        answered.add(response.house)
      }

      if not is_passed_over and not is_overdue { continue }

      if is_overdue and wait is some(waited) {
        expect year.columns[waited.since - 1].passed_over.has(response.house)
        expect opened.contains("my letter of {date_of(waited.since)}")
      }

      (first, _) = opened.cut('.')
      expect not first_sentences.has(first)
      first_sentences.add(first)
      expect column.details.all(detail => opened.contains(clause(detail)))
    }

    expect year.print(column.draft)
  }
}

test "just those with a letter waiting take a column for its answer, and “at last” only once" (
  seed: Int,
) {
  for year in quiet_and_busy_years(seed) { expect_letters_remembered(year) }
}

test "they do in a year that was saved by the first version too" {
  for save in [one_exposure, office_boy, two_troubles] { expect_letters_remembered(reopened(save)) }
}

test "eleven readers running know themselves in different words, whatever their pasts" (seed: Int) {
  for column in quiet_and_busy_years(seed).flat_map(year => year.columns) {
    // The writer takes a turn too, and so do those who take the column for their answer.
    said = column.responses()
      .sorted_by(response => response.house)
      .map(response => opening(column, response))
    for batch in said.chunks(11) { expect Set.of(batch).size == batch.size }
  }
}
