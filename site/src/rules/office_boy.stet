// Cyril, who writes the column while Aunt Prudence is on holiday. He goes by the same forecast as
// she does, but isn't a reflective boy.
import random
import ./advice { Counsel, Manner, Reply }
import ./column { Draft }
import ./details { Edits, Topic, Treatment, printed_details }
import ./forecast { forecast }
import ./town { pick }
import ./year { Year }

const last_words: List<Text> = [
  "That is what I would do.",
  "It worked in a film.",
  "Do not tell my mum.",
  "Up the Rovers.",
  "You only live once.",
  "I am a grown lady and I know.",
  "Best of British.",
  "It stands to reason.",
]

// This is none once the year is over.
pub fn office_boys_draft(year: Year) -> Draft? {
  claim (result is none) == year.is_over()
  claim if result is some(draft) { draft.is_by_office_boy and year.postbag.has(draft.writer) }
  claim if result is some(draft) { draft.fills_tray }

  // The year's own streams are numbered by the week, and he mustn't share their numbers.
  var rng = random.stream(year.seed, 1000 + year.week())
  writer = try rng.choice(year.postbag)
  var topics: List<Topic> = Topic.all
  rng.shuffle(edit topics)

  // He takes things out at random, until the letter could be about someone else.
  var edits = Edits {}
  for topic in topics {
    details = printed_details(year.town[writer].situation, edits)
    if forecast(year.town, writer, details).cover() == :safe { break }
    edits.set(topic, pick(edit rng, [Treatment.blurred, :cut, :cut]))
  }

  reply = Reply {
    counsel: pick(edit rng, Counsel.all),
    manner: pick(edit rng, Manner.all),
    own_words: pick(edit rng, last_words),
  }

  Draft { writer, edits, reply, is_by_office_boy: true, fills_tray: true }
}
