import ./game { Game }
import ./replay { replay }
import ./samples { a_year_of_play, only_baker, sample_column }
import ./tray { Tray }
import ./year { Issue }

test "details and mended troubles sell copies, and harm loses them" {
  // Mrs Crumb is mended, Mr Spragg is worse off, and so is whoever gets Mr Mudge's lodger.
  edits = Edits { ..only_baker, street: :blurred }
  expect entries(sample_column(edits)).map(entry => (entry.reason, entry.copies()))
    == [(:kept, 4), (:blurred, 2), (:writer_helped, 10), (:harmed, -10)]
  expect worth_of_details(edits) == 6
}

test "an exposure earns nothing for its details" {
  expect net_copies(sample_column(Edits {})) == -25
}

test "the circulation adds up week by week, and recovers from nothing and not from a debt" {
  (good, bad) = (sample_column(only_baker), sample_column(Edits {}))
  expect circulations([good, bad]) == [500, 504, 479]
  expect circulation(List.filled(30, bad) + [good]) == 4
}

// This goes straight from the pencil's marks and the roles, with the prices that the notebook
// gives.
fn plain_score(column: Column) -> Int {
  edits = column.draft.edits
  var score = 0
  for mark in [edits.street, edits.trade, edits.pet, edits.trouble, edits.temper] {
    score += match mark {
      :kept => 4
      :blurred => 2
      :cut => 0
    }
  }

  for house, role in column.roles {
    score += match role {
      :took_personally(:exposed) => return -25
      :took_personally(:mended) => if house == column.draft.writer { 10 } else { 2 }
      :took_personally(:worsened) | :inherited(_) => -5
      :took_personally(:passed_on | :unchanged) | :bystander => 0
    }
  }

  score
}

// This goes by who was waiting before the column, and who still is.
fn plain_tray_score(column: Column, after: Tray) -> Int {
  var score = 0
  for house, role in column.roles {
    if column.tray[house] is none or after[house] is not none { continue }
    score += match role {
      :took_personally(:mended) => 6
      :took_personally(:passed_on | :exposed) => 0
      else => -8
    }
  }

  score
}

test "a year's circulation is what a plain reckoning makes it" (seed: Int) {
  year = a_year_of_play(seed)
  columns = year.columns
  figures = circulations(columns)
  expect figures[0] == 500 and circulation(columns) == figures[52]
  for i, column in columns {
    score = plain_score(column) + plain_tray_score(column, columns.get(i + 1)?.tray else year.tray)
    expect figures[i + 1] == max(0, figures[i] + score)
  }
}

test "a year's holiday first sells nothing with column 27, and those still waiting cost nothing" {
  var game = Game()
  expect game.take_holiday(Issue { seed: 90, week: 1 }, 53)
  year = replay(game.seed, game.drafts)
  expect circulations(year.columns).find(0) == 27 and circulation(year.columns) == 9
  expect year.tray.count(wait => wait is not none) == 14
}
