// The letter from someone who has given up waiting.
import ../rules/column { Column }
import ../rules/past { past_after_column }
import ../rules/town { House }
import ../rules/tray { Wait, leavers }
import ./calendar { date_of }
import ./turns { in_turn }

pub data Cancellation { notice: Text, reason: Text, closing: Text }

pub fn cancellation(column: Column, house: House) -> Cancellation {
  wait = column.tray[house] else panic("only someone in the tray can give up")
  turn = column.week + leavers(column, :gave_up).count(other => other < house)
  reasons = if past_after_column(column, house).has_had_advice(wait) {
    disappointments(column, house, wait)
  } else {
    neglects(column, house, wait)
  }

  Cancellation {
    notice: in_turn(notices, turn),
    reason: in_turn(reasons, turn),
    closing: in_turn(closings, turn),
  }
}

// These are for someone who has had nothing while they waited.
fn neglects(column: Column, house: House, wait: Wait) -> List<Text> {
  (date, trouble) = (date_of(wait.since), column.town[house].situation.trouble.label)
  match wait.grievance {
    :passed_over => [
      "My letter of {date} went unanswered, and I had used the good stamp.",
      "My letter of {date} went unanswered, though you found room for everybody else’s.",
      "My letter of {date} went unanswered. I hope that it is at least propping up a table.",
    ]
    :made_worse => [
      "Your column of {date} made things worse with my {trouble}, and I have waited ever since for you to put it right.",
      "Matters with my {trouble} have been worse since I took your advice of {date}, and you have left me to it.",
      "I did as you said on {date}, my {trouble} has been worse ever since, and no remedy has followed.",
    ]
    :landed(from) => {
      giver = column.town[from].name()
      [
        "Your column of {date} landed me with {giver}’s {trouble}, and I have waited ever since to be told what to do.",
        "I was landed with {giver}’s {trouble} on {date}, and nobody has called to collect.",
        "On {date} you landed me with {giver}’s {trouble}, and there you have left the matter.",
      ]
    }
  }
}

// These are for someone who has acted on a column while they waited, and was no better for it.
fn disappointments(column: Column, house: House, wait: Wait) -> List<Text> {
  (date, trouble) = (date_of(wait.since), column.town[house].situation.trouble.label)
  match wait.grievance {
    :passed_over => [
      "The answer to my letter of {date} did no good, and I had used the good stamp.",
      "I have tried your answer to my letter of {date}, and it did no good. I hope that everybody else’s was better.",
      "Your answer to my letter of {date} did no good, though it is now propping up a table.",
    ]
    :made_worse => [
      "Your column of {date} made things worse with my {trouble}, and the advice that I have taken since did no good.",
      "Matters with my {trouble} have been worse since I took your advice of {date}. Like a fool I took some more, and it did no good.",
      "I did as you said on {date}, my {trouble} has been worse ever since, and the remedy that followed did no good.",
    ]
    :landed(from) => {
      giver = column.town[from].name()
      [
        "Your column of {date} landed me with {giver}’s {trouble}, and the advice that you have given since did no good.",
        "I was landed with {giver}’s {trouble} on {date}. I have since tried your advice, in case it was my turn, and it did no good.",
        "On {date} you landed me with {giver}’s {trouble}, and the instructions that came later did no good.",
      ]
    }
  }
}

const notices: List<Text> = [
  "Kindly cancel my Gazette. I shall read next door’s, purely to see how bad it gets.",
  "I am cancelling the Gazette. If I am seen with one, it is borrowed.",
  "Please cancel my order. The people opposite take it, and leave it in the porch.",
  "I have told the paper boy that I cancel. He cried, but I was firm, and shall read my neighbour’s.",
  "This is to cancel the Gazette, which I find that I can read perfectly well over the fence.",
]

const closings: List<Text> = [
  "Yours no longer",
  "Your former subscriber",
  "Yours, tuppence a week the richer",
  "Yours, more in sorrow",
]
