# Dear Aunt Prudence

Write the advice column of Little Tattling, where each answer is also followed by every reader who
wrongly believes that the letter was about them.

Each week, choose one of three letters. Keep, blur or cut each of its five details, and watch the map
for who else they fit. Then compose a reply and send it to press. Leave too much in, and the writer is
exposed. Take too much out, and half the town changes the locks on its sister. The results come in
next week's post, and the 52 columns fill a scrapbook that says who really acted on each. The
Notebook tab has the scoring and some hints. To skip ahead, take a holiday and leave the column to
the office boy.

You can put a letter back to compare it with the others. Each keeps its own marks, counsel, manner and
last word, even through a reload, and the postbag shows which have been begun. Going to press, a
holiday and a new year each clear all three.

    stet run --watch    # serves it at http://127.0.0.1:8080
    stet test           # needs Node 22.15 or later, and Chromium
    stet prove
    stet release        # writes the site to site/dist

It's written in Stet, whose pages are experimental. It has only been tried in Chromium.

## Signatures

A printed letter whose street was kept is signed "— Much Provoked, of Church Walk", in the proof, the
morning's post and the scrapbook. That goes for Cyril's columns and saved years too. It's "of" for
every street, with ordinary capitals and no house number, and it earns no copies. A long signature may
take a second line, but a street's name is never split.

A letter whose street was blurred or cut is signed with its pen name alone, so a signature never puts
back what the pencil took out.

A follow-up that lists details puts a comma before the last "and" when the detail before it has a comma
of its own: "my lodger, who neither pays nor leaves, and the person who vexes me is…".

## The pending tray

The town remembers. Aunt Prudence's tray is empty in a new year, and every column, Cyril's too,
changes it in this order:

1. Anyone in it whom the column mends, as its writer or in error, is **settled**, and leaves. Each
   earns 6 copies on top of the usual.
2. Anyone in it who passes their trouble on, or is exposed, leaves with no gain or loss.
3. The two writers who were passed over join it, unless this column ended their trouble. Being passed
   over changes nothing for someone already there.
4. Anyone made worse, or landed with a trouble, joins it. If they're already there, this becomes their
   reason, and their wait starts afresh.
5. Anyone left who has now waited through four further columns **gives up**, and leaves. Each costs 8
   copies, even in the week of an exposure.

Those who give up read a neighbour's Gazette, so they act and write as before, and may join again.
Those still waiting after column 52 cost nothing. Columns that were printed before there was a tray
put nobody in it, so an older save opens as it was, and its tray fills from its next column.

The tray lies under the letters, and the map marks its houses. As the pencil moves, the page names
everyone else in it whom the draft would reach. Someone who is landed with a trouble sends a complaint,
and someone who gives up sends a cancellation. Neither counts as acting on the column.

## What people remember

No letter denies what its sender did or reported that year. A letter goes by the columns up to its own,
so it reads the same however many follow it.

- Nobody who has sent a letter speaks as if they had never written or asked. One in the postbag counts,
  printed or not, and so does a follow-up or a complaint. That goes for their next letter in the postbag
  too, though it doesn't say that they've written before, which would be one more detail.
- Nobody whom an earlier column made worse, exposed or landed with a trouble says that they thought it
  harmless.
- A writer says that their letter was edited only if a detail was blurred or cut.
- A mistaken reader whose own letter was passed over that week takes the column for the answer to it.
- One who is in the tray for being passed over gives that letter's date. They take the column for their
  answer come "at last", or for a further answer if they've had one.
- Someone who gives up after acting on a column while they waited says that it did no good. Those who
  have had nothing say so. The column that passed someone over counts, but not the one that harmed them.
- A cancellation gives the date on which the wait began: that of the letter, or of the harm. So someone
  whose answer made things worse cancels over that column.
- Someone who writes again while waiting as passed over, and is printed, has had an answer to the
  earlier letter too, since both are about one trouble.

## The rules that it keeps

These are proved, for every town and every way of editing a letter. The proofs are about the game's
record of what happened. The wording of the letters, and what the page shows, are only tested.

- **A reader takes a column personally when every printed detail fits them, and only then.** That
  means sharing each fact that was kept, and the group of each that was blurred. Each such reader is
  listed once among those who acted, with their own outcome.
- **The writer is exposed when the details fit nobody else, and only then.** Nobody else is ever
  exposed, and an exposure always scores below zero.
- **The details that go to print are just those that the pencil left,** and are true of the writer.
- **The street in a signature gives nothing more away.** It's the writer's own when the street was
  kept, and otherwise there's none. Everyone whom the details fit lives in that street.
- **Consequences are real.** For anyone who follows the advice, the trouble goes if the counsel suits
  it, and nobody suffers if the manner suits its temper. The next week, a trouble that was mended
  or passed on has gone, and whoever was landed with it has it. Someone who was made worse or exposed
  keeps their trouble, in lower spirits. Everyone else's trouble and spirits are as they were.
- **A trouble that's passed on goes to one person at most,** a bystander who didn't have one like it.
  It leaves town only when no such person is left.
- **The quotation in a follow-up or a complaint is exactly its column's reply:** the counsel, the manner
  and the last word.
- **The tray starts empty, and changes only by its five rules.** They apply to every new column,
  Cyril's too. Nobody is in the tray twice, and each who leaves does so by just one of rules 1, 2 and 5.
  Someone who comes back begins a new wait. A column earns 6 more copies for each who was settled, and 8
  fewer for each who gave up.
- **The tray lists everyone who is waiting, once, with the fewest columns left first.** Each has their
  present trouble, which they have confided. A letter is said to reach someone else in the tray just
  when its details fit them.
- **The tray has no say in who acts, who is exposed or how the advice turns out for them.** That it has
  none in who is landed with a trouble, which new troubles come or who writes next is only tested.
- **A column from before there was a tray puts nobody in it.** Telling those columns apart in an older
  save is only tested.
- **Each person's past is just what the earlier columns did.** That's whether they've sent a letter,
  whether they've been made worse, exposed or landed with a trouble, and whether they've acted on a
  column since their wait began. Choosing a letter's words by it is only tested.
- **The forecast doesn't mislead.** A writer who is called safe isn't exposed, and one who "will be
  exposed" is. It's in doubt only about readers who haven't confided, and doesn't depend on their
  troubles. After the first week, a trouble becomes known only by a letter, a follow-up or a complaint.
- **The scrapbook keeps its columns.** Going to press adds that one column, a holiday adds Cyril's for
  the weeks away, and both leave the earlier ones as they were. Neither does anything if the week or the
  town has changed since it was asked for. Replaying the year from its columns gives the same year.
- **Work stays with its letter.** Work on one letter changes no other, in that week or any other, and
  putting a letter back or picking one up changes none. Going to press and a holiday each leave no work
  on any letter. That a new year does the same, and that work outlasts a reload, are only tested.
- **The player's column is refused if a townsperson's surname was found in its last word.** Finding the
  surnames is only tested, and so is that Cyril uses none. Only a whole surname is looked for, so "the
  Pargeters" is printed.
- **"Begin a new year" and a holiday each go ahead only after a yes.** A yes doesn't count if another
  tab changed the game while the question was open. That a column asks first just when it's certain to
  expose its writer is only tested.
- Three different people's letters wait each week, until the 52nd column ends the year, and each column
  records whose were passed over. Every trouble has some reply that suits it, and advice is remembered
  as having worked only where it suits.

The proofs stop here:

- They take the tables as given: which group a fact is in, and which advice suits what.
- They're about one version of the game. They don't say that a later one replays a save the same way.
- They don't cover writing a save to the browser and reading it back. A damaged save can lose columns,
  or give way to a fresh year, with a warning but no question.
- They don't say that the page hands the rules what the player chose or typed, such as the last word.
- The rule about a yes relies on Stet's experimental model of a page. It doesn't say which question
  was asked, or cover two tabs that save at the same instant.
- They don't say that the game never stops with an error.

These are only tested:

- **The words say what the rules did.** The tests have their own account, written by hand, of what the
  words mean. By it, every sentence that can be printed is true of just those whom its detail fits,
  and every follow-up tells of the advice that was given, how it was taken, the outcome and the heir.
  Complaints, cancellations and the maxims are read the same way. The tests go by cue words, so they'd
  miss a rewrite that kept the cue and changed the sense. A new sentence needs a new cue.
- **The letters keep to "What people remember",** over random years and by cue words. No other mistaken
  reader takes a column for an answer, and two who do in one week use different words. A letter reads
  the same in the post and the scrapbook, and after a reload.
- **Saved years still open.** Three finished saves from the first version, and twenty more years of
  random play, have to give the same columns as they did then. See `rules/saved_years.tests`. Older
  saves also keep a name that was printed, a half-written reply, and their circulation.
- What the page draws: the letters and quotations, the map, the tray, the address book, the
  scrapbook's notes and totals, the reckoning and the chart. That includes showing no trouble that
  wasn't confided.
- That a column has the same signature wherever it appears, and that the longest fits a phone.
- The comma before a list's last "and".
- That each question says what its yes will do: who is exposed, or how many columns Cyril writes, how
  many are waiting and how many begun letters will be cleared.
- That a last word may have 140 characters, and is printed whole.
- The usual scores, the prizes and their titles, and that each week's sales add up to the change in
  circulation.
- Whose letters come each week, and what the office boy writes.
- Saving, including the warning about a damaged save, full storage and a second tab.
- Using the map by keyboard, and fitting a phone. From 320 pixels up, a letter's heading has its surname
  in one piece, and a stamp that's whole and covers nothing.

The printed layout of the scrapbook, and what the icons, the faces and the focus look like, are
neither proved nor tested.

## Where the brief was silent

- Everyone always has one trouble. When it's mended or passed on they find a new one, which is secret
  until they write. A trouble that's passed to someone takes the place of their own.
- A week's three letters are about different troubles, unless advice has left the town with fewer than
  three kinds. Whoever then makes up the number keeps their place in the queue to write.
- A detail is one of five facts: street, trade, pet, trouble, and the temper of whoever causes it. The
  rest of a letter says nothing about its writer, and its signature only repeats a street that was
  kept. With all five cut, the whole town acts.
- An exposed writer never gets to follow the advice, and goes half a year back in the queue to write.
- The player's own last word, of up to 140 characters, is printed and quoted, but nobody acts on it or
  counts it as a detail.
- A column can't go to press while its last word has the surname of anyone in this year's town, and a
  line by the box says which must come out. A surname counts in capitals or small letters, wherever no
  other letter touches it, so "Not a crumb" is refused and "Mind the crumbs" isn't. **Nothing else in a
  last word is judged:** an address, a misspelt name or "the teacher with the cat" is printed, and
  exposes nobody. Columns that are already printed stay as they are, names and all.
- In the tray, ties go first to those who were passed over, and then by house. The columns left are
  those that someone would wait, even if the year has fewer.
- Someone who is in the tray for being passed over, and is passed over again, takes a column that fits
  them for the answer to both letters.
- Someone whom a column leaves no better can give up that same week, and then sends a follow-up and a
  cancellation. The morning's post opens five letters of each kind at first.
- Letters and notes are worded afresh when a year is opened, so columns from before the tray have
  complaints, and every saved year has today's openings and notes.
- The circulation never falls below zero, and a loss beyond that isn't carried forward.
- The first year is in the same town for everyone. Each new year has a random town, and replaces the
  old scrapbook for good. Printing it first is the only way to keep it. Printing the scrapbook while
  following someone prints just their columns, so follow the whole town to keep the whole year.
- The browser saves the seed and the drafts, and the year is replayed from them. A save that can't be
  read gives a fresh year, and one with a draft that can't be printed opens up to that week. Either
  way the page shows a warning, and playing on replaces what couldn't be opened.
- Saves have no version. So a change to how towns or postbags are drawn would cut saved years short,
  which the page warns of, or change who acted in them, which it can't tell. Each draft says whether it
  fills the tray. A build from before the tray drops that when it saves, and the year then has no tray
  up to that week.

## The code

In site/src, `rules/` is the game, with its claims, and `words/` turns it into prose. Neither knows
about the page. `office.stet` holds the state, and `views/` draws it. Start at `rules/column.stet`.

It uses Stet's look, icons, tabs, dialogs, toasts and data table, which draws the address book and the
tray. These parts were left:

- Tooltips, since a house's card goes under the map, where it hides no neighbours.
- Zoomable, since the point of the map is to see the whole town at once.
- List keys, which move along one axis where the map has two.
- The combobox, since a plain select does for forty names.
