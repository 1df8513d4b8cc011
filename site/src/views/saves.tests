// How the page tests make a save, for a week that would take too long to reach by clicking.
import json
import test_tabs { BrowserTab, open_tab }
import ../rules/advice { Counsel, Manner, Reply }
import ../rules/column { Draft }
import ../rules/details { Edits }
import ../rules/game { Game }
import ../rules/replay { replay }
import ../rules/year { Issue, Year }

pub const save_key = "aunt-prudence"

// One week's choices. `letter` is a place in that week's postbag.
pub data Turn {
  letter: Int = 0,
  edits: Edits,
  counsel: Counsel = :bill,
  manner: Manner = :flattery,
}

// A game in the first town, with a column for each of these turns.
pub fn game_of(turns: [Turn], fills_tray: Bool = true) -> Game {
  var game = Game()
  for turn in turns {
    year = replay(game.seed, game.drafts)
    reply = Reply { counsel: turn.counsel, manner: turn.manner }
    draft = Draft { writer: year.postbag[turn.letter], edits: turn.edits, reply, fills_tray }
    game.send_to_press(year.next_issue(), draft)
  }

  game
}

// Opens the page in a browser that holds this save.
pub fn open_saved(save: [u8]) -> BrowserTab {
  tab = open_tab("/")
  tab.store(:local, save_key, save.utf8_lossy())
  tab.reload()
  tab
}

// Opens the post on the morning after the game's latest column, and gives the year so far.
pub fn open_game(game: Game) -> (BrowserTab, Year) {
  (open_saved(json.encode(game)), replay(game.seed, game.drafts))
}

// Opens a game in which Cyril has written this many columns.
pub fn open_after(weeks: Int, seed: Int = 7) -> (BrowserTab, Year) {
  var game = Game(seed: seed)
  expect game.take_holiday(Issue { seed, week: 1 }, weeks + 1)
  open_game(game)
}
