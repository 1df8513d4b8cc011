// The state of the game, which is saved in the browser at every change.
import storage
import ./rules/advice { Counsel, Manner }
import ./rules/column { Draft }
import ./rules/details { Topic, Treatment }
import ./rules/game { Desk, Game }
import ./rules/town { House }
import ./rules/year { Issue, replay }

pub table Place | label: Str {
  desk          | "Desk"
  scrapbook     | "Scrapbook"
  notebook      | "Notebook"
}

pub var place = Place.desk

live saved = storage.slot("aunt-prudence", Game())
pub live game = @saved.value
pub live is_save_unreadable = @saved.is_unreadable

// These stand between the save and the year, so that work at the desk doesn't replay the year.
live seed = @saved.value.seed
live drafts = @saved.value.drafts

pub live year = replay(@seed, @drafts)
pub live desk = @saved.value.desk

pub live writer = if @desk.writer is some(house) and @year.postbag.has(house) {
  some(house)
} else {
  none
}

pub fn go_to(next: Place) { @place = next }

pub fn take_letter(house: House) {
  @saved.change(game => game.desk = Desk { is_post_read: true, writer: house })
  turn_page()
}

// Clears the desk of everything but this week's letters.
pub fn open_postbag() {
  @saved.change(game => game.desk = Desk { is_post_read: true })
  turn_page()
}

pub fn mark(topic: Topic, treatment: Treatment) {
  @saved.change(game => game.desk.edits.set(topic, treatment))
}

pub fn choose_counsel(counsel: Counsel) { @saved.change(game => game.desk.counsel = counsel) }

pub fn choose_manner(manner: Manner) { @saved.change(game => game.desk.manner = manner) }

pub fn set_own_words(words: Str) { @saved.change(game => game.desk.own_words = words) }

pub fn send_to_press(issue: Issue, draft: Draft) {
  @saved.change(game => game.send_to_press(issue, draft))
  turn_page()
}

// Returns false if another tab has moved on from that issue.
pub fn take_holiday(from: Issue, back_in_week: Int) -> Bool {
  is_taken = @saved.change(game => game.take_holiday(from, back_in_week))
  turn_page()
  is_taken
}

pub fn begin_new_year() {
  @saved.set(Game(seed: Random.below(1_000_000_000)))
  @place = :desk
  turn_page()
}

// The button that was pressed has gone, so the focus and the scroll start again from the top.
fn turn_page() {
  Window.focus("main")
  Window.scroll_to("top")
}
