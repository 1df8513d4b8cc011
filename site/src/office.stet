// The state of the game, which is saved in the browser at every change.
import storage
import ./rules/game { Desk, Game }
import ./rules/town { House }
import ./rules/year { replay }

live saved = storage.slot("aunt-prudence", Game {})

// These stand between the save and the year, so that work at the desk doesn't replay the year.
live seed = @saved.value.seed
live drafts = @saved.value.drafts

pub live year = replay(@seed, @drafts)
pub live desk = @saved.value.desk

pub fn take_letter(writer: House) { @saved.change(game => game.desk = Desk { writer }) }
