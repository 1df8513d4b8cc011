import ./samples { all_cut }

const answer = Draft { writer: 0, edits: Edits {}, reply: Reply { counsel: :bill, manner: :tea } }

fn issue(week: Int) -> Issue { Issue { seed: first_seed, week } }

test "a draft that's sent twice is printed once" {
  var game = Game {}
  game.send_to_press(issue(1), answer)
  game.send_to_press(issue(1), answer)
  game.send_to_press(issue(2), answer)
  expect game.drafts == [answer]
}

test "it's printed once even when its writer is in the next postbag too" {
  var game = Game(seed: 12)
  first = replay(12, [])
  draft = Draft { ..answer, writer: first.postbag[0], edits: all_cut }
  game.send_to_press(first.next_issue(), draft)
  expect replay(12, game.drafts).postbag.has(draft.writer)
  game.send_to_press(first.next_issue(), draft)
  expect game.drafts == [draft]
}

test "play goes on after a saved draft that can't be printed" {
  var game = Game { drafts: [Draft { ..answer, writer: 1 }] }
  game.send_to_press(issue(1), answer)
  expect game.drafts == [answer]
}

test "a holiday keeps the player's columns, and stops at the end of the year" {
  var game = Game {}
  game.send_to_press(issue(1), answer)
  expect game.take_holiday(issue(2), 4)
  expect game.drafts.map(draft => draft.is_by_office_boy) == [false, true, true]
  expect not game.take_holiday(issue(2), 4) and not game.take_holiday(issue(4), 4)
  expect game.drafts.size == 3
  expect game.take_holiday(issue(4), 99)
  expect game.drafts.size == 52 and game.drafts[0] == answer
}

// What a last word is made of. A surname may be of someone who lives in this town, or in another.
type Piece = surname(House, Case, is_local: Bool) | other(Filler)
type Case = as_written | capitals | small

table Filler | text: Str {
  space      | " "
  stop       | "."
  apostrophe | "’"
  hyphen     | "-"
  underscore | "_"
  digit      | "2"
  smile      | "🙂"
  plural     | "s"
  capital    | "A"
  accented   | "é"
  cyrillic   | "ж"
}

fn typed(seed: Int, piece: Piece) -> Text {
  match piece {
    :other(filler) => filler.text
    :surname(house, case, is_local) => {
      surname = replay(if is_local { seed } else { first_seed }, []).town[house].surname
      match case {
        :as_written => surname
        :capitals => surname.upper_ascii()
        :small => surname.lower_ascii()
      }
    }
  }
}

// This looks to each side of every place where the surname occurs. It knows only the letters above.
fn stands_alone_in(words: Str, surname: Str) -> Bool {
  letters = "abcdefghijklmnopqrstuvwxyzéж".chars.list()
  text = " {words} ".lower_ascii().chars.list()
  name = surname.lower_ascii().chars.list()
  for at in 1..text.size - name.size {
    is_touched = letters.has(text[at - 1]) or letters.has(text[at + name.size])
    if text[at..].starts_with(name) and not is_touched { return true }
  }

  false
}

test "a column goes to press just when nobody in town is named in its last word" (
  seed: Int,
  pieces: List<Piece>,
) {
  own_words = pieces.map(piece => typed(seed, piece)).join("")
  year = replay(seed, [])
  draft = Draft { ..answer, writer: year.postbag[0], reply: Reply { ..answer.reply, own_words } }
  var game = Game(seed: seed)
  game.send_to_press(year.next_issue(), draft)
  if year.town.any(person => stands_alone_in(own_words, person.surname)) {
    expect game == Game(seed: seed)
  } else {
    expect game.drafts == [draft]
  }
}

test "the office boy names nobody" (seed: Int) {
  var game = Game(seed: seed)
  expect game.take_holiday(Issue { seed, week: 1 }, 53)
  town = replay(seed, []).town
  for draft in game.drafts {
    expect not town.any(person => stands_alone_in(draft.reply.own_words, person.surname))
  }
}
