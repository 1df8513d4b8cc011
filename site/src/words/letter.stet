// A townsperson's letter, as it's written and as it's printed.
import random
import ../rules/details { Detail, Topic }
import ../rules/facts { Trouble }
import ../rules/past { Past }
import ../rules/town { Person, pick }
import ./phrases { leads, phrase }

// The words around the details. None of those that are printed says anything about the writer.
pub data Letter {
  opening: Text,
  leads: List<Text>,
  question: Text,
  pen_name: Text,
  // This is for Aunt Prudence alone, and is never printed.
  postscript: Text,
}

// Someone who has written before doesn't deny it, but doesn't give it away in print either.
fn openings(past: Past) -> List<Text> {
  [
    "I am not one to complain.",
    "I have begun this letter four times.",
    if past.has_written {
      "I take up my pen with a heavy heart."
    } else {
      "I never thought that I should write to a newspaper."
    },
    "I have nobody else to turn to.",
    "You will think me foolish.",
    if past.has_written {
      "I have read your column for years, whatever people say."
    } else {
      "I have read your column for years, purely out of interest."
    },
    "Matters have come to a head.",
    "I shall be brief, as I am upset.",
    "I have tried counting to ten.",
    "I am told that I have the patience of a saint.",
    "I ask on nobody’s behalf but my own.",
    "Please do not think me bitter.",
    "It is three in the morning.",
    "I was brought up not to make a fuss.",
    "I have prayed about this, and am now trying you.",
    "I am generally thought to be easy-going.",
    "Something has got to be done.",
    "Forgive the blots.",
  ]
}

const questions: List<Text> = [
  "What am I to do?",
  "Am I being unreasonable?",
  "Is there no remedy?",
  "Must I simply bear it?",
  "What would you do in my place?",
  "Short of emigrating, what do you advise?",
  "How is one to go on?",
  "Is it me?",
  "Where will it end?",
  "Is there a law?",
  "What does one do?",
  "Would it be wrong to scream?",
  "Can you help?",
  "Is this all that life holds?",
]

const pen_names: List<Text> = [
  "Perplexed", "At My Wits’ End", "Sorely Tried", "Long-Suffering", "A Ratepayer", "Sleepless",
  "Not Made of Stone", "Put Upon", "Quietly Seething", "A Constant Reader", "Only Human",
  "Much Provoked",
  "Frayed",
  "Pro Bono Publico",
  "Distraught",
  "A Worm Turning",
  "Fed Up",
  "Anxious",
  "One Who Has Had Enough",
  "Nonplussed",
  "Hard Done By",
  "Baffled",
  "In Two Minds",
]

table postscripts(trouble: Trouble) -> [Str; 5] {
  :lodger   => [
    "He has begun keeping eels in the bath.",
    "He has offered to settle up in watercolours.",
    "He now refers to me as “the staff”.",
    "He has taken a lodger of his own.",
    "He says that he is expecting a postal order from Peru.",
  ]
  :sister   => [
    "She has put the larder in alphabetical order.",
    "She came for Easter. I forget which.",
    "She has given my armchair to the deserving poor.",
    "She has been telling callers that I am resting.",
    "She has corrected the spelling in this letter.",
  ]
  :ladder   => [
    "He is growing sweet peas up it.",
    "He has painted it, and not well.",
    "Last week he offered to lend it to me.",
    "I can see it from my bed.",
    "There is a small tree in my gutter.",
  ]
  :trombone => [
    "He knows the first four bars of “Abide with Me”.",
    "The milk has started turning.",
    "He is at his keenest around five in the morning.",
    "He speaks of moving on to the tuba.",
    "A cow has been answering him.",
  ]
  :admirer  => [
    "The latest runs to nineteen cantos.",
    "I have been rhymed with “linoleum”.",
    "I am compared throughout to a gazelle.",
    "One came by pigeon, and the pigeon has stayed.",
    "There is talk of setting them to music.",
  ]
  :marrow   => [
    "I have found a tape measure in the greenhouse, and it is not mine.",
    "I believe that slugs are being sent.",
    "He has been heard discouraging it through the glass.",
    "I have taken to sleeping beside it.",
    "It is called Gerald, and it is all I have.",
  ]
}

// Each part is drawn by its place in its list, so the warning in turns.stet holds for these too.
pub fn letter_from(writer: Person, week: Int) -> Letter {
  var rng = random.stream(writer.looks, week)
  Letter {
    opening: pick(edit rng, openings(writer.past)),
    leads: Topic.all.map(topic => Text(pick(edit rng, leads(topic)))),
    question: pick(edit rng, questions),
    pen_name: pick(edit rng, pen_names),
    postscript: pick(edit rng, postscripts(writer.situation.trouble)),
  }
}

pub fn Letter.lead(self, topic: Topic) -> Str { @leads[Int(topic)] }

// This is given the details and not the writer, so it can't let slip anything that was cut.
pub fn Letter.body(self, details: [Detail]) -> Text {
  sentences = details.map(detail => "{@lead(detail.topic())} {phrase(detail)}.")
  ([@opening] + sentences + [@question]).join(" ")
}
