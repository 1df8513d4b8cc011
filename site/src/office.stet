// The state of the game, which is saved in the browser at every change.
import storage
import ./rules/advice { Counsel, Manner }
import ./rules/column { Draft }
import ./rules/details { Topic, Treatment }
import ./rules/game { Game, LetterId, Work }
import ./rules/pending { pending_in }
import ./rules/replay { replay }
import ./rules/town { House }
import ./rules/year { Issue }

pub table Place | label: Str {
  desk          | "Desk"
  scrapbook     | "Scrapbook"
  notebook      | "Notebook"
}

pub var place = Place.desk

live saved = storage.slot("aunt-prudence", Game())
pub live game = @saved.value
pub live is_save_unreadable = @saved.is_unreadable

// These stand between the save and the year, so that work at the desk doesn't replay the year.
live seed = @saved.value.seed
live drafts = @saved.value.drafts

pub live year = replay(@seed, @drafts)
pub live pending = pending_in(@year)
pub live desk = @saved.value.desk

pub live writer = if @desk.writer is some(house) and @year.postbag.has(house) {
  some(house)
} else {
  none
}

// The work on the letter that has been picked up.
pub live work = if @writer is some(house) { work_on(house) } else { Work {} }

pub fn work_on(house: House) -> Work { @game.work_on(letter_of(house)) }

fn letter_of(house: House) -> LetterId { LetterId { issue: @year.next_issue(), writer: house } }

pub fn go_to(next: Place) { @place = next }

pub fn take_letter(house: House) {
  @saved.change(game => game.turn_to(house))
  turn_page()
}

pub fn open_postbag() {
  @saved.change(game => game.turn_to(none))
  turn_page()
}

pub fn mark(topic: Topic, treatment: Treatment) { revise(work => work.edits.set(topic, treatment)) }

pub fn choose_counsel(counsel: Counsel) { revise(work => work.counsel = counsel) }

pub fn choose_manner(manner: Manner) { revise(work => work.manner = manner) }

pub fn set_own_words(words: Str) { revise(work => work.own_words = words) }

// This changes the letter that this tab shows, even if another tab has since picked up another.
fn revise(change: pure fn(edit Work)) {
  letter = letter_of(@writer else return)
  @saved.change(game => {
    var revised = game.work_on(letter)
    change(edit revised)
    game.set_work(letter, revised)
  })
}

pub fn send_to_press(issue: Issue, draft: Draft) {
  @saved.change(game => game.send_to_press(issue, draft))
  turn_page()
}

// Returns false if another tab has moved on from that issue.
pub fn take_holiday(from: Issue, back_in_week: Int) -> Bool {
  is_taken = @saved.change(game => game.take_holiday(from, back_in_week))
  turn_page()
  is_taken
}

pub fn begin_new_year() {
  @saved.set(Game(seed: Random.below(1_000_000_000)))
  @place = :desk
  turn_page()
}

// The button that was pressed has gone, so the focus and the scroll start again from the top.
fn turn_page() {
  Window.focus("main")
  Window.scroll_to("top")
}
