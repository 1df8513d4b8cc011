// The letters that come the week after a column, from everyone who took it personally.
import ../rules/advice { Manner, Outcome }
import ../rules/column { Column, Response }
import ../rules/details { Detail }
import ../rules/facts { Temper, Trouble }
import ./phrases { in_a_list, leads, phrase, variant }
import ./stories { story }

pub data FollowUp { opening: Text, quotation: Text, report: Text, closing: Text }

pub fn follow_up(column: Column, response: Response) -> FollowUp {
  claim result.quotation == column.draft.reply.text()

  voice = response.person.looks + column.week
  FollowUp {
    opening: opening(column, response, voice),
    quotation: column.draft.reply.text(),
    report: report(column, response),
    closing: variant(closings(response.outcome), voice),
  }
}

const recognitions: [Str; 7] = [
  "I do not remember writing to you, but I knew myself at once.",
  "Somebody has written to you on my behalf, and I can guess who.",
  "You changed the name, but you did not fool me.",
  "I read your column and had to sit down. How did you know?",
  "I had been meaning to write, and it seems that I did.",
  "It was tactful of you to pretend that the letter came from someone else.",
  "I dropped my toast when I saw my own life in the Gazette.",
]

fn opening(column: Column, response: Response, voice: Int) -> Text {
  facts = in_a_list(column.details.map(clause))
  if response.outcome == :exposed {
    "You told the whole town that {facts}. There is exactly one of me. You then had the face to say:"
  } else if response.house == column.draft.writer {
    "Thank you for printing my letter. Nobody has guessed that it was mine. You told me:"
  } else if column.details.is_empty() {
    "{variant(recognitions, voice)} There was not a word that did not apply to me. You said:"
  } else {
    "{variant(recognitions, voice)} After all, {facts}. You said:"
  }
}

fn clause(detail: Detail) -> Text {
  lead = if detail.topic() == :temper {
    "the person who vexes me is"
  } else {
    leads(detail.topic())[0]
  }

  "{lead} {phrase(detail)}"
}

fn report(column: Column, response: Response) -> Text {
  (reply, trouble) = (column.draft.reply, response.person.situation.trouble)
  told = story(trouble, reply.counsel)
  ending: Text = match response.outcome {
    :exposed => return "I never had the chance, as {culprit(trouble)} had read it by breakfast. {disgrace(trouble)}"
    :mended | :worsened => told.ending
    :unchanged => stalemate(trouble)
    :passed_on => departure(trouble, response.heir.map(heir => column.town[heir].name()))
  }

  explained = explanation(reply.manner, response.person.situation.temper)
  "{told.deed} When {culprit(trouble)} asked why, {explained} {ending}"
}

table culprit(trouble: Trouble) -> Str {
  :lodger              => "my lodger"
  :sister              => "my sister"
  :ladder or :trombone => "my neighbour"
  :admirer             => "my admirer"
  :marrow              => "my rival"
}

fn explanation(manner: Manner, temper: Temper) -> Text {
  attempt = match manner {
    :tea => "I explained gently over tea"
    :flattery => "I laid on the flattery with a trowel"
    :writing => "I put it in writing"
    :vicar => "I sent for the vicar"
  }

  "{attempt}, {reception(manner, temper)}."
}

table reception(manner: Manner, temper: Temper) -> Str {
  :tea      | :proud     => "which was taken for pity, and the cup was put down very slowly"
  :tea      | :timid     => "and we both had a little cry and a second cup"
  :tea      | :forgetful => "once with each cup, and by the fifth it had gone in"
  :tea      | :brazen    => "and was told that the tea was weak and so was I"
  :flattery | :proud     => "and was told that it was high time somebody noticed"
  :flattery | :timid     => "and the poor creature bolted in terror"
  :flattery | :forgetful => "but by the end neither of us could recall the question"
  :flattery | :brazen    => "and every word was accepted as simple fact"
  :writing  | :proud     => "so that it need never be mentioned aloud, which was appreciated"
  :writing  | :timid     => "but the envelope was taken for a summons and caused a panic"
  :writing  | :forgetful => "and the note is pinned up, and is taken to heart afresh each day"
  :writing  | :brazen    => "and my note was read aloud in the Red Lion, with voices"
  :vicar    | :proud     => "and shall never be forgiven for having a witness"
  :vicar    | :timid     => "who was a great comfort and did all the talking"
  :vicar    | :forgetful => "but the two of them got on to something else entirely"
  :vicar    | :brazen    => "who had only to raise one eyebrow"
}

table stalemate(trouble: Trouble) -> Str {
  :lodger   => "We are on excellent terms, and he still neither pays nor leaves."
  :sister   => "She has been very nice about it, and remains in command."
  :ladder   => "We parted the best of friends. He still has the ladder."
  :trombone => "There are no hard feelings, and no less trombone."
  :admirer  => "It was all very civil, and the verses continue by every post."
  :marrow   => "We shook hands, but I saw him look at the marrow."
}

// A trouble with no heir has left town.
fn departure(trouble: Trouble, heir: Text?) -> Text {
  name = heir else "somebody in the next town"
  match trouble {
    :lodger => "He has left in a huff, and is now not paying rent to {name}."
    :sister => "She has gone off in a huff, and put ideas into the head of the sister of {name}."
    :ladder => "He has flung my ladder back over the hedge, and borrowed one from {name}."
    :trombone => "He has taken umbrage, and now practises under the window of {name}."
    :admirer => "I am no longer adored. The verses are now going to {name}."
    :marrow => "He has stalked off, and turned his attentions to the marrow of {name}."
  }
}

table disgrace(trouble: Trouble) -> Str {
  :lodger   => "He is staying on, to get over the hurt."
  :sister   => "She has had it framed, and is staying until I am sorry."
  :ladder   => "He is keeping the ladder as damages, and boys shout “Rungs!” at me in the street."
  :trombone => "He is setting it to music, and the whole street knows the words."
  :admirer  => "It has been taken as a declaration, and people wink at me in the post office."
  :marrow   => "He now knows that I am rattled, and so, I think, does the marrow."
}

table closings(outcome: Outcome) -> [Str; 2] {
  :mended    => ["Yours in gratitude", "Your devoted reader"]
  :passed_on => ["Yours, a little guiltily", "Yours, relieved but uneasy"]
  :unchanged => ["Yours, much as before", "Yours, no further forward"]
  :worsened  => ["Yours coldly", "Yours in reduced circumstances"]
  :exposed   => ["Yours, from behind the curtains", "Yours, as everybody knows"]
}
