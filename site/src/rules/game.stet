// What's saved between visits. The year itself is replayed from this, so a save can't break a rule.
import format { Flat }
import json { Json }
import unicode
import ./advice { Counsel, Manner, Reply }
import ./column { Column, Draft }
import ./details { Edits }
import ./office_boy { office_boys_draft }
import ./replay { is_played_out, reopens_as_it_was, replay }
import ./town { House, surnames_in }
import ./year { Issue, weeks_in_year }

// Everyone's first year is in the same town, which opens with a ladder, a lodger and a sister.
const first_seed = 90

// What has been done to one letter so far.
pub data Work {
  edits: Edits = Edits {},
  counsel: Counsel? = none,
  manner: Manner? = none,
  own_words: Text = "",
}

pub fn Work.is_begun(self) -> Bool { self != Work {} }

// This is none until a counsel and a manner have both been chosen.
pub fn Work.draft(self, writer: House) -> Draft? {
  claim (result is none) == (@counsel is none or @manner is none)
  claim if result is some(draft) {
    draft.writer == writer
      and draft.edits == @edits
      and draft.reply.counsel == @counsel
      and draft.reply.manner == @manner
      and not draft.is_by_office_boy
      and draft.fills_tray
  }

  reply = Reply { counsel: try @counsel, manner: try @manner, own_words: unicode.trim(@own_words) }
  Draft { writer, edits: @edits, reply, fills_tray: true }
}

// The same person can write again, so a letter is known by its issue too.
pub data LetterId { issue: Issue, writer: House }

// This week's unfinished work.
pub type Desk {
  pub readonly is_post_read: Bool = false,
  // Whose letter has been picked up.
  pub readonly writer: House? = none,
  work: Map<LetterId, Work> = Map(),
  // Older saves have only the work on the letter that's picked up, and have it here.
  loose_work: Flat<Work> = Flat(Work {}),
}

pub Desk is Json

// Only the methods here can change the desk, or what has been printed.
pub type Game {
  pub readonly seed: Int = first_seed,
  pub readonly drafts: List<Draft> = [],
  pub readonly desk: Desk = Desk {},
}
  // No method loses or changes a column that the scrapbook had, even one that's added later.
  claim every method {
    @seed == old @seed and scrapbook(@seed, @drafts).starts_with(scrapbook(old @seed, old @drafts))
  }

pub Game is Json

// The columns that the page shows when it opens this save.
spec fn scrapbook(seed: Int, drafts: [Draft]) -> [Column] { replay(seed, drafts).columns }

pub fn Game.new(seed: Int = first_seed) -> Game { Game { seed } }

pub fn Game.work_on(self, letter: LetterId) -> Work {
  // A clean desk has no work on any letter.
  claim if @desk == Desk {} { result == Work {} }

  if @desk.work.get(letter) is some(work) { return work }
  if @letter_with_loose_work() == letter { @desk.loose_work.value } else { Work {} }
}

fn Game.letter_with_loose_work(self) -> LetterId? {
  if not @desk.loose_work.value.is_begun() { return none }
  LetterId { issue: replay(@seed, @drafts).next_issue(), writer: try @desk.writer }
}

pub fn Game.set_work(edit self, letter: LetterId, work: Work) {
  // It never turns up on another letter, or in another week.
  claim every other: LetterId {
    @work_on(other) == if other == letter { work } else { (old self).work_on(other) }
  }

  @desk.work[letter] = work
}

// Puts back the letter that was picked up, and picks up this writer's, if there is one.
pub fn Game.turn_to(edit self, writer: House?) {
  claim @desk.writer == writer and @desk.is_post_read
  claim every letter: LetterId { @work_on(letter) == (old self).work_on(letter) }

  if @letter_with_loose_work() is some(letter) { @set_work(letter, @work_on(letter)) }
  @desk = Desk { is_post_read: true, writer, work: @desk.work }
}

// Does nothing unless that issue is the next, and the draft answers a letter that's waiting. The
// same person can write two weeks running, so the letter alone wouldn't stop it being printed
// twice. Nor does it print a townsperson's name. That's judged here and not when a year is
// replayed, since a saved column stays as it was printed.
pub fn Game.send_to_press(edit self, issue: Issue, draft: Draft) {
  spec before = replay(old @seed, old @drafts)
  spec is_nameless = surnames_in(draft.reply.own_words, before.town).is_empty()
  claim if before.next_issue() == issue and before.postbag.has(draft.writer) and is_nameless {
    scrapbook(@seed, @drafts).size == before.columns.size + 1
      and scrapbook(@seed, @drafts)[before.columns.size].draft == draft
      and scrapbook(@seed, @drafts)[before.columns.size].town == before.town
      and @desk == Desk {}
  } else {
    identical(self, old self)
  }

  var played = replay(@seed, @drafts)
  if not surnames_in(draft.reply.own_words, played.town).is_empty() { return }
  if played.next_issue() != issue or not played.print(draft) { return }

  prove played.drafts()[..played.columns.size - 1] == before.drafts()
  proof reopens_as_it_was(played)
  (@drafts, @desk) = (played.drafts(), Desk {})
}

// The office boy writes every column from that issue until the week of the return. Returns false if
// there are none, or if that issue is no longer the next.
pub fn Game.take_holiday(edit self, from: Issue, back_in_week: Int) -> Bool {
  spec had = scrapbook(old @seed, old @drafts).size
  spec due = min(back_in_week - 1, weeks_in_year)
  claim result == (from.seed == old @seed and from.week == had + 1 and had < due)
  claim if result {
    scrapbook(@seed, @drafts).size == due
      and @desk == Desk {}
      and every i in had..due { scrapbook(@seed, @drafts)[i].draft.is_by_office_boy }
      and every i in had..due { scrapbook(@seed, @drafts)[i].draft.fills_tray }
  } else {
    identical(self, old self)
  }

  var played = replay(@seed, @drafts)
  if played.next_issue() != from or played.is_over() or from.week >= back_in_week { return false }

  while played.week() < back_in_week {
    invariant played.seed == @seed and is_played_out(played)
    invariant played.columns.starts_with(scrapbook(@seed, @drafts)) and played.columns.size <= due
    invariant every i in had..played.columns.size { played.columns[i].draft.is_by_office_boy }
    invariant every i in had..played.columns.size { played.columns[i].draft.fills_tray }

    if not played.print(office_boys_draft(played) else break) { panic("he chose from the postbag") }
  }

  proof reopens_as_it_was(played)
  (@drafts, @desk) = (played.drafts(), Desk {})
  true
}
