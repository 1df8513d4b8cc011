// The letter from someone who took no notice of a column, and was landed with a trouble by it.
import ../rules/column { Column, Heir }
import ../rules/facts { Trouble }
import ../rules/past { Past, past_before_column }
import ./turns { in_turn }

pub data Complaint { opening: Text, quotation: Text, report: Text, closing: Text }

pub fn complaint(column: Column, heir: Heir) -> Complaint {
  claim result.quotation == column.draft.reply.text()

  giver = column.town[heir.from]
  turn = column.week + column.heirs().count(other => other.house < heir.house)
  past = past_before_column(column, heir.house)
  Complaint {
    opening: in_turn(openings(past, giver.name()), turn),
    quotation: column.draft.reply.text(),
    report: in_turn(arrivals(giver.situation.trouble, giver.name()), turn),
    closing: in_turn(closings, turn),
  }
}

fn openings(past: Past, giver: Str) -> List<Text> {
  [
    "I did not take your advice. {giver} did, and has shown me the cutting:",
    "I wish to complain. I was minding my own business when you told {giver}:",
    if past.has_suffered {
      "I had thought that your column had done its worst by me, until {giver} acted on these words:"
    } else {
      "I had always thought your column harmless, until {giver} acted on these words:"
    },
    if past.has_written {
      "This is not what I hoped for when I last wrote to you. I gather that {giver} read this:"
    } else {
      "I never asked for your opinion, and yet I am paying for it. I gather that {giver} read this:"
    },
    "Do you ever wonder where these things end up? I refer to the following, as practised by {giver}:",
  ]
}

fn arrivals(trouble: Trouble, giver: Str) -> List<Text> {
  match trouble {
    :lodger => [
      "The lodger that {giver} had is now on my sofa, and has asked what time we dine.",
      "I now have a lodger, who came from {giver} with one suitcase and no money.",
    ]
    :sister => [
      "Thanks to {giver}, I now have a sister in command of my house. She has moved the piano.",
      "The sister that {giver} got rid of has had a word with mine, who has come to stay.",
    ]
    :ladder => [
      "The ladder-borrower has left {giver} and come to me. He only wanted it for ten minutes.",
      "I have the ladder-borrower that {giver} had, and I write this from the roof.",
    ]
    :trombone => [
      "The trombonist has given up {giver}, and now prefers the acoustics under my window.",
      "I have inherited a trombonist from {giver}. You must excuse my writing so loudly.",
    ]
    :admirer => [
      "The admirer that {giver} had is now mine. The verses are the same, with the name crossed out.",
      "I have been left an admirer by {giver}, and have been rhymed with three times since Tuesday.",
    ]
    :marrow => [
      "The marrow rival has finished with {giver}, and was seen in my garden with a tape measure.",
      "I now have the marrow rival that {giver} had, and must sleep in the cold frame.",
    ]
  }
}

const closings: List<Text> = [
  "Yours, through no fault of my own",
  "Yours, an innocent party",
  "Yours under protest",
]
