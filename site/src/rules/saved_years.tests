// A save holds only a seed and drafts, so any change to how towns, postbags, heirs or new troubles
// are drawn rewrites the years that people have saved. The saves and the fingerprints here were
// made by the first version of the page. If one of these tests fails, don't record it afresh: undo
// the change, or keep the old rules for old saves.
import codec
import json
import sha256
import ./column { Role }
import ./game { Game }
import ./replay { replay }
import ./sales { circulation }
import ./samples { a_year_of_play }
import ./year { Year }

// The first writer is exposed, which decides who writes in the second half of the year.
pub const one_exposure: [u8] = embed "saved_years/one_exposure.json"

// Cyril wrote all of this one, in another town.
pub const office_boy: [u8] = embed "saved_years/office_boy.json"

// The whole town acts every week, until only ladders and admirers are left.
pub const two_troubles: [u8] = embed "saved_years/two_troubles.json"

// The page wrote these two in the first town, just before it had a pending tray. Cyril wrote every
// column, and in the shorter one Miss Inchbald's street has been cut.
pub const four_weeks_away: [u8] = embed "saved_years/four_weeks_away.json"
pub const a_year_away: [u8] = embed "saved_years/a_year_away.json"

pub fn reopened(save: [u8]) -> Year {
  game = json.try_decode<Game>(save.utf8_lossy()) else panic("the save can't be read")
  replay(game.seed, game.drafts)
}

fn role_name(role: Role) -> Text {
  match role {
    :bystander => "bystander"
    :took_personally(outcome) => outcome.name
    :inherited(from) => "heir of {from}"
  }
}

// This covers who wrote each column, and everyone's situation and part in it.
fn fingerprint(years: [Year]) -> Text {
  var hash = sha256.Sha256()
  for year in years {
    for column in year.columns {
      hash.add("Week {column.week} is from {column.draft.writer}.\n")
      for house, person in column.town {
        facts = person.situation
        hash.add(
          "{person.name()} {person.looks} {person.spirits} {role_name(column.roles[house])} "
        )
        hash.add("{facts.street.name} {facts.trade.name} {facts.pet.name} ")
        hash.add("{facts.trouble.name} {facts.temper.name}\n")
      }
    }
  }

  codec.hex(hash.digest()[..8])
}

fn summary(save: [u8]) -> (Int, Text) {
  year = reopened(save)
  (year.columns.size, fingerprint([year]))
}

test "a finished year that was saved by the first version opens with the same 52 columns" {
  expect summary(one_exposure) == (52, "87ec69a55492e4dd")
  expect summary(office_boy) == (52, "5ea7da2493797d75")
  expect summary(two_troubles) == (52, "cd17c88c0f8f8211")
}

test "twenty more towns play out as they did in the first version" {
  expect fingerprint(List.filled_by(20, seed => a_year_of_play(seed))) == "1834950b683073cf"
}

test "a year that was saved before there was a tray keeps its circulation" {
  expect [four_weeks_away, a_year_away].map(save => circulation(reopened(save).columns))
    == [509, 562]
}
