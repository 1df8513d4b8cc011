// The letters that come the week after a column, from everyone who took it personally.
import ../rules/advice { Manner }
import ../rules/column { Column, Response }
import ../rules/details { Detail, Edits }
import ../rules/facts { Temper }
import ../rules/past { past_before_column }
import ../rules/town { House }
import ../rules/tray { Wait }
import ./phrases { in_a_list, leads, phrase }
import ./remarks {
  acknowledgements, belated_thanks, closings, culprit, departure, disgrace, postscripts, receptions,
  recognitions, second_letter, stalemates, thanks_for_printing,
}
import ./stories { story }
import ./turns { in_turn }

pub data FollowUp { opening: Text, quotation: Text, report: Text, closing: Text, postscript: Text }

pub fn follow_up(column: Column, response: Response) -> FollowUp {
  claim result.quotation == column.draft.reply.text()

  pet = response.person.situation.pet
  FollowUp {
    opening: opening(column, response),
    quotation: column.draft.reply.text(),
    report: report(column, response),
    closing: in_turn(
      closings(response.outcome),
      turn_among(column, response, other => other.outcome == response.outcome),
    ),
    postscript: in_turn(
      postscripts(pet),
      turn_among(column, response, other => other.person.situation.pet == pet),
    ),
  }
}

// Readers who have the same thing to say take turns at the ways of saying it, from a place that
// moves on each week.
fn turn_among(column: Column, response: Response, is_alike: fn(Response) -> Bool) -> Int {
  column.week + column.responses().count(other => other.house < response.house and is_alike(other))
}

fn opening(column: Column, response: Response) -> Text {
  facts = in_a_list(column.details.map(clause))
  if response.outcome == :exposed {
    "You told the whole town that {facts}. There is exactly one of me. You then had the face to say:"
  } else if response.house == column.draft.writer {
    in_turn(thanks_for_printing(is_edited: column.draft.edits != Edits {}), column.week)
  } else if column.details.is_empty() {
    "{recognition(column, response)} There was not a word that did not apply to me. You said:"
  } else {
    "{recognition(column, response)} After all, {facts}. You said:"
  }
}

// How a mistaken reader accounts for being in the paper.
fn recognition(column: Column, response: Response) -> Text {
  past = past_before_column(column, response.house)
  has_just_written = column.passed_over.has(response.house)
  if wait_for_answer(column, response.house) is some(wait) {
    thanks = in_turn(
      belated_thanks(past, wait),
      turn_among(column, response, other => wait_for_answer(column, other.house) is not none),
    )
    if has_just_written { "{thanks} {second_letter}" } else { thanks }
  } else if has_just_written {
    in_turn(
      acknowledgements,
      turn_among(column, response, other => column.passed_over.has(other.house)),
    )
  } else {
    in_turn(recognitions(past), turn_among(column, response, _ => true))
  }
}

fn wait_for_answer(column: Column, house: House) -> Wait? {
  wait = try column.tray[house]
  if wait.grievance == :passed_over and house != column.draft.writer { some(wait) } else { none }
}

fn clause(detail: Detail) -> Text {
  lead = if detail.topic() == :temper {
    "the person who vexes me is"
  } else {
    leads(detail.topic())[0]
  }

  "{lead} {phrase(detail)}"
}

fn report(column: Column, response: Response) -> Text {
  (reply, trouble) = (column.draft.reply, response.person.situation.trouble)
  told = story(trouble, reply.counsel)
  turn = turn_among(
    column,
    response,
    other => other.person.situation.trouble == trouble and other.outcome == response.outcome,
  )
  ending: Text = match response.outcome {
    :exposed => return "I never had the chance, as {culprit(trouble)} had read it by breakfast. {disgrace(trouble)}"
    :mended | :worsened => in_turn(told.endings, turn)
    :unchanged => in_turn(stalemates(trouble), turn)
    :passed_on => departure(trouble, response.heir.map(heir => column.town[heir].name()))
  }

  explained = explanation(reply.manner, response.person.situation.temper, turn)
  "{told.deed} When {culprit(trouble)} asked why, {explained} {ending}"
}

fn explanation(manner: Manner, temper: Temper, turn: Int) -> Text {
  attempt = match manner {
    :tea => "I explained gently over tea"
    :flattery => "I laid on the flattery with a trowel"
    :writing => "I put it in writing"
    :vicar => "I sent for the vicar"
  }

  "{attempt}, {in_turn(receptions(manner, temper), turn)}."
}
