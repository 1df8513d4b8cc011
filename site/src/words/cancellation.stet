// The letter from someone who has given up waiting.
import ../rules/column { Column }
import ../rules/past { Past, past_after_column }
import ../rules/town { House, Town }
import ../rules/tray { Wait, leavers }
import ./calendar { date_of }
import ./turns { in_turn }

pub data Cancellation { notice: Text, reason: Text, closing: Text }

pub fn cancellation(column: Column, house: House) -> Cancellation {
  wait = column.tray[house] else panic("only someone in the tray can give up")
  turn = column.week + leavers(column, :gave_up).count(other => other < house)
  past = past_after_column(column, house)
  Cancellation {
    notice: in_turn(notices, turn),
    reason: in_turn(reasons(past, wait, column.town, house), turn),
    closing: in_turn(closings, turn),
  }
}

// Someone who has had advice while they waited was no better for it, or they wouldn't be giving up.
fn reasons(past: Past, wait: Wait, town: Town, house: House) -> List<Text> {
  (date, has_had_advice) = (date_of(wait.since), past.has_had_advice(wait))
  trouble = town[house].situation.trouble.label
  match wait.grievance {
    :passed_over => [
      if has_had_advice {
        "The answer to my letter of {date} did no good, and I had used the good stamp."
      } else {
        "My letter of {date} went unanswered, and I had used the good stamp."
      },
      if has_had_advice {
        "I have tried your answer to my letter of {date}, and it did no good. I hope that everybody else’s was better."
      } else {
        "My letter of {date} went unanswered, though you found room for everybody else’s."
      },
      if has_had_advice {
        "Your answer to my letter of {date} did no good, though it is now propping up a table."
      } else {
        "My letter of {date} went unanswered. I hope that it is at least propping up a table."
      },
    ]
    :made_worse => [
      "Your column of {date} made things worse with my {trouble}"
        + if has_had_advice {
          ", and the advice that I have taken since did no good."
        } else {
          ", and I have waited ever since for you to put it right."
        },
      "Matters with my {trouble} have been worse since I took your advice of {date}"
        + if has_had_advice {
          ". Like a fool I took some more, and it did no good."
        } else {
          ", and you have left me to it."
        },
      "I did as you said on {date}, my {trouble} has been worse ever since"
        + if has_had_advice {
          ", and the remedy that followed did no good."
        } else {
          ", and no remedy has followed."
        },
    ]
    :landed(from) => {
      burden = "{town[from].name()}’s {trouble}"
      [
        "Your column of {date} landed me with {burden}"
          + if has_had_advice {
            ", and the advice that you have given since did no good."
          } else {
            ", and I have waited ever since to be told what to do."
          },
        "I was landed with {burden} on {date}"
          + if has_had_advice {
            ". I have since tried your advice, in case it was my turn, and it did no good."
          } else {
            ", and nobody has called to collect."
          },
        "On {date} you landed me with {burden}"
          + if has_had_advice {
            ", and the instructions that came later did no good."
          } else {
            ", and there you have left the matter."
          },
      ]
    }
  }
}

const notices: List<Text> = [
  "Kindly cancel my Gazette. I shall read next door’s, purely to see how bad it gets.",
  "I am cancelling the Gazette. If I am seen with one, it is borrowed.",
  "Please cancel my order. The people opposite take it, and leave it in the porch.",
  "I have told the paper boy that I cancel. He cried, but I was firm, and shall read my neighbour’s.",
  "This is to cancel the Gazette, which I find that I can read perfectly well over the fence.",
]

const closings: List<Text> = [
  "Yours no longer",
  "Your former subscriber",
  "Yours, tuppence a week the richer",
  "Yours, more in sorrow",
]
