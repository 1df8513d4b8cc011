// What's saved between visits. The year itself is replayed from this, so a save can't break a rule.
import json { Json }
import unicode
import ./advice { Counsel, Manner, Reply }
import ./column { Draft }
import ./details { Edits }
import ./office_boy { office_boys_draft }
import ./town { House }
import ./year { Year, replay }

// Everyone's first year is in the same town, which opens with a ladder, a lodger and a sister.
const first_seed = 90

// This week's unfinished work.
pub data Desk {
  is_post_read: Bool = false,
  writer: House? = none,
  edits: Edits = Edits {},
  counsel: Counsel? = none,
  manner: Manner? = none,
  own_words: Text = "",
}

// This is none until a letter, a counsel and a manner have all been chosen.
pub fn Desk.draft(self) -> Draft? {
  reply = Reply { counsel: try @counsel, manner: try @manner, own_words: unicode.trim(@own_words) }
  Draft { writer: try @writer, edits: @edits, reply }
}

pub data Game { seed: Int = first_seed, drafts: List<Draft> = [], desk: Desk = Desk {} }
pub Game is Json

// Does nothing unless the draft answers a letter that's waiting, so it can't be printed twice.
pub fn Game.send_to_press(edit self, draft: Draft) {
  var played = replay(@seed, @drafts)
  if played.print(draft) { @move_on_to(played) }
}

// The office boy writes every column that's due before this week.
pub fn Game.take_holiday(edit self, back_in_week: Int) {
  var played = replay(@seed, @drafts)
  while played.week() < back_in_week {
    if not played.print(office_boys_draft(played) else break) { panic("he chose from the postbag") }
    @move_on_to(played)
  }
}

fn Game.move_on_to(edit self, played: Year) {
  @drafts = played.columns.map(column => column.draft)
  @desk = Desk {}
}
