// What Aunt Prudence writes under a column in her scrapbook. It may be one of Cyril's.
import ../rules/advice { Outcome }
import ../rules/column { Column, Response }
import ../rules/town { House, Person }
import ../rules/tray { leavers }
import ./turns { in_turn }

// A note is in pieces, so that the page can pick out its names and outcomes.
pub type Piece = words(Text) | name(House) | verdict(Outcome)

pub fn note_on_writer(column: Column) -> List<Piece> {
  writer = column.writers_response()
  lead = in_turn(attributions, column.week)
  (before, after): (Text, List<Piece>) = match writer.outcome {
    :mended => ("I am glad to say that the matter is", [])
    :passed_on => ("The trouble was only", [:words(", and ")] + whereabouts(writer))
    :unchanged => ("After all that, things are", [])
    :worsened => ("I am sorry to say that things were", [])
    :exposed =>
      ("Too much was left in, and {if writer.person.is_man() { "he" } else { "she" }} was", [])
  }

  start: List<Piece> = [
    :words("{lead} "),
    :name(writer.house),
    :words(", about {own_trouble(writer.person)}. {before} "),
    :verdict(writer.outcome),
  ]
  start + after + [:words(".")]
}

const attributions: List<Text> = [
  "Between ourselves, this was",
  "This was really from",
  "In truth, this was",
  "I may as well record that this came from",
]

pub fn note_on_mistakes(column: Column) -> Text {
  count = column.mistaken_readers().size
  if count == 0 { return "It fitted nobody else, so nobody acted." }
  readers = if count == 1 { "one other reader" } else { "{count} other readers" }
  "{in_turn(apologies, column.week)} {readers} acted on it."
}

const apologies: List<Text> = [
  "It was meant for nobody else, but",
  "Quite mistakenly,",
  "People will think that everything is about them, and",
]

// There's one note for each thing that befell the mistaken readers.
pub fn notes_on_readers(column: Column) -> List<List<Piece>> {
  readers = column.mistaken_readers()
  Outcome.all.filter_map(outcome => {
    alike = readers.filter(reader => reader.outcome == outcome)
    if alike.is_empty() { return none }
    start: List<Piece> = [
      :words("{in_turn(leads(outcome), column.week)} "),
      :verdict(outcome),
      :words(" "),
    ]
    some(start + in_a_row(alike.map(mention), ", and ") + [:words(".")])
  })
}

fn leads(outcome: Outcome) -> List<Text> {
  match outcome {
    :mended => ["By pure luck, matters were", "I shall take the credit, since things are"]
    :passed_on => ["The trouble was merely", "I regret that the nuisance was"]
    :unchanged => ["I hear that things are", "No harm was done, but life is"]
    :worsened => ["I fear that life was", "It grieves me that things were"]
    :exposed => panic("only a writer is ever exposed")
  }
}

fn mention(reader: Response) -> List<Piece> {
  if reader.outcome != :passed_on {
    return [:words("for "), :name(reader.house), :words(" with {own_trouble(reader.person)}")]
  }

  whose = ", whose {reader.person.situation.trouble.label} "
  start: List<Piece> = [:words("by "), :name(reader.house), :words(whose)]
  start + whereabouts(reader)
}

fn whereabouts(giver: Response) -> List<Piece> {
  heir = giver.heir else return [:words("has left town")]
  [:words("went to "), :name(heir)]
}

// One note names those who were settled, and another those who gave up, if there were any.
pub fn notes_on_tray(column: Column) -> List<List<Piece>> {
  [
    naming("That settled", leavers(column, :settled), ", who had been waiting in my tray."),
    naming("I am sorry that", leavers(column, :gave_up), " gave up waiting, and cancelled."),
  ].filter(note => not note.is_empty())
}

fn naming(before: Str, houses: [House], after: Str) -> List<Piece> {
  if houses.is_empty() { return [] }
  names = in_a_row(houses.map(house => List.filled(1, Piece.name(house))), " and ")
  [Piece.words("{before} ")] + names + [:words(after)]
}

fn in_a_row(items: [List<Piece>], before_last: Str) -> List<Piece> {
  var pieces = List<Piece>()
  for i, item in items {
    if i > 0 {
      pieces.push(:words(if i == items.size - 1 { before_last } else { ", " }))
    }

    pieces.extend(item)
  }

  pieces
}

fn own_trouble(person: Person) -> Text {
  "{if person.is_man() { "his" } else { "her" }} {person.situation.trouble.label}"
}
