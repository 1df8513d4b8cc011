# Dear Aunt Prudence

In this web game you write the advice column of Little Tattling, where each answer is also followed by
every reader who wrongly believes that the letter was about them. Your score is the Gazette's circulation
after 52 columns.

    stet run --watch    # serves the game at http://127.0.0.1:8080
    stet test
    stet prove
    stet release        # writes the site to site/dist

You need Stet, whose pages are experimental, and Node 22.15 or later. The tests need Chromium, which is
the only browser that has been tried.

## How to play a week

Choose a letter, take out what would give its writer away, and compose a reply. The Notebook tab has
hints. Try this in your very first week, when the circulation is 500:

1. Press **Answer** on Mrs Pargeter's letter about her lodger. The page warns that she will be exposed.
2. Press **Cut** beside her trade and her pet. She is now safe, and the map shows who else may act.
3. Choose "Present them with a bill." and "If they ask why, flatter them shamelessly."
4. Press **Send to press**, and read the post. Three others in her street had proud lodgers, and all four
   troubles are mended. The circulation is now 528.
5. Press **Next** for the new letters. Miss Quill and Miss Thring, whom you passed over, wait in the tray.

## The rules

### The postbag

Each townsperson has five **details**: a street, a trade, a pet, a trouble, and the temper of whoever
causes it. You know a few troubles at first, and learn others only when their owners write.

Each week brings letters from the three who have been quiet longest and have different troubles. If too
few kinds are left, whoever makes up the number keeps their place in the queue to write.

A letter that you put back keeps its own work, even through a reload, and is shown as begun. Going to
press, a holiday and a new year each clear all three.

### The pencil

You keep, blur or cut each detail. A blurred one gives only its group, so a cat becomes "something with
fur". Just what you leave is printed, and the rest of a letter says nothing about its writer.

A reader acts on a column just when every printed detail fits them, so with all five cut, the whole town
acts. The writer is **exposed** just when the details fit nobody else.

A forecast says whether the writer is safe. It's in doubt only about troubles that you don't know, and
gives none away. The press asks first just when an exposure is certain, and names the writer.

A letter whose street was kept is signed like "— Much Provoked, of Church Walk" wherever it appears, and
any other has its pen name alone. It's always "of", with ordinary capitals and no house number, and it
earns nothing. A signature may take two lines, but a street's name is never split.

### The reply

A reply has a **counsel**, which is what to do, and a **manner**, which is how to explain it. Every
trouble has a reply that suits it, and the desk remembers what has worked.

You may add a last word of up to 140 characters. It's printed whole, but nobody acts on it or counts it
as a detail. It can't go to press with a surname from this year's town in it, and the page says which
must come out. A surname counts in capitals or small letters, wherever no other letter touches it, so
"Not a crumb" is refused and "the Pargeters" isn't. Nothing else is judged, so an address or a misspelt
name is printed, and exposes nobody.

### The outcomes

Everyone who acts tries the advice on their own trouble.

- If the counsel suits the trouble and the manner its temper, it's **mended**, and their spirits rise.
- If only the counsel suits, it's **passed on**. One bystander who had none like it is **landed** with it
  in place of their own, and their spirits fall. If there's no such person, it leaves town.
- If only the manner suits, they are **no better**.
- If neither suits, they are **made worse**, and their spirits fall.

An exposed writer never follows the advice. They keep their trouble, in lower spirits, and go half a year
back in the queue. Anyone whose trouble has gone finds a new, secret one. Nobody else changes.

### The pending tray

The tray holds those who are waiting for an answer. It starts each year empty, and every column changes
it by five rules, in this order:

1. Anyone in it whom the column mends, as its writer or in error, is **settled**, and leaves.
2. Anyone in it who passes their trouble on, or is exposed, leaves with no gain or loss.
3. The two writers who were passed over join it, unless this column ended their trouble or they're
   already there.
4. Anyone made worse or landed with a trouble joins it. If they're already there, this becomes their
   reason, and their wait starts afresh.
5. Anyone left who has now waited through four further columns **gives up**, and leaves.

Those who give up read a neighbour's Gazette, so they act and write as before, and may wait again.

The desk lists those with the fewest columns left first, counting even columns that the year won't reach.
Ties go to those who were passed over, and then by house. The map marks their houses, and as you edit,
the page names the others in the tray whom the letter would reach.

### Circulation

A column earns 4 copies for each detail kept, 2 for each blurred, 10 for mending the writer and 2 for
each other reader mended. It loses 5 for each person made worse or landed with a trouble. An exposure
replaces all of that with a loss of 25.

Even then, each person who is settled adds 6, and each who gives up costs 8. Those still waiting when the
year ends cost nothing. The circulation stops at zero, and a loss beyond that isn't carried forward.

### The morning's post

Everyone who took a column personally sends a **follow-up**, which tells what really happened. Anyone
landed with a trouble sends a **complaint**. Both quote your whole reply exactly. Anyone who gave up sends
a **cancellation**, even beside a follow-up. Complaining and cancelling don't count as acting. The kinds
come in that order, and five of each are open at first.

When a follow-up lists details, a comma comes before the last "and" if the detail before it has a comma
of its own.

### What people remember

No letter denies what its sender did or reported that year. A letter goes by the columns up to its own,
so it reads the same however many follow it.

- Nobody who has sent a letter speaks as if they had never written or asked. One in the postbag counts,
  printed or not, and so does a follow-up or a complaint. That goes for their next letter in the postbag
  too, though it doesn't say that they've written before, which would be one more detail.
- Nobody whom an earlier column made worse, exposed or landed with a trouble says that they thought it
  harmless.
- A writer says that their letter was edited only if a detail was blurred or cut.
- A mistaken reader whose own letter was passed over that week takes the column for the answer to it.
- One who is in the tray for being passed over gives that letter's date. They take the column for their
  answer come "at last", or for a further answer if they've had one. If they've just been passed over
  again, it answers both letters.
- No other mistaken reader takes a column for an answer, and two who do in one week use different words.
- Someone who gives up after acting on a column while they waited says that it did no good. Those who
  have had nothing say so. The column that passed someone over counts, but not the one that harmed them.
- A cancellation gives the date on which the wait began: that of the letter, or of the harm. So someone
  whose answer made things worse cancels over that column.
- Someone who writes again while waiting as passed over, and is printed, has had an answer to the
  earlier letter too.
- Someone who gives up twice in a year doesn't mention the first time.

### The year

On a holiday, Cyril the office boy writes the columns by the same rules. You can go for the rest of the
year, or for four weeks while more than four are left. The page asks first, and says how many columns
he'll write, how many people are waiting and how many begun letters will be cleared.

The scrapbook keeps every column, with its post and notes on who really acted. Following someone leaves
just the columns that touched them, on paper too, but the figures stay the whole town's. The year ends
with prizes for the most suggestible reader, the most put upon, and the most widely followed column.

Everyone's first year is in the same town, and each new year has a random one. Beginning one asks first,
since it replaces the scrapbook for good. Printing the scrapbook is the only way to keep it.

### Saves

The browser saves the town's seed and your drafts, and replays the year from them. A yes doesn't count if
another tab changed the game while the question was open.

A save that can't be read gives a fresh year, and one with a draft that can't be printed opens up to that
week. Either way the page warns you, and playing on replaces what couldn't be opened.

An older save keeps its circulation, a half-written reply and any name that was printed. Its letters and
notes are worded afresh, so it has today's signatures, openings and complaints. Columns from before there
was a tray put nobody in it.

## What is proved

These are proved for every town and every way of editing a letter. The proofs are about the game's record
of what happened.

- Three different people write each week, and each column records who was passed over. After the first
  week, no trouble becomes known without a letter.
- Work on one letter changes no other, in any week, and the press and a holiday leave none.
- The rules hold on which details are printed, who acts, who is exposed and which street is signed. The
  details are true of the writer, and each reader who acts is listed once, with their own outcome.
- The forecast never misleads, and keeps its secrets.
- Every trouble has a reply, advice is remembered only where it suits, and quotations are exact.
- Your column is refused if a surname was found in its last word.
- The outcomes, and next week's troubles and spirits, follow their rules.
- The tray follows its five rules, and the one for older columns. Nobody is in it twice, or leaves twice
  in one wait. It has no say in who acts, who is exposed or how the advice turns out.
- The tray's list has everyone once, with their present, confided trouble, and the fewest columns left
  first. It's right about whom a letter would reach.
- The tray's two prices are paid as given, an exposure always scores below zero, and the circulation is
  never negative.
- Each person's past is just what the earlier columns did: whether they've written, whether they've been
  harmed or exposed, and whether they've acted since their wait began.
- The press adds one column, and a holiday adds Cyril's. Neither changes an earlier one, or does anything
  if the week or the town has changed since it was asked for. Replaying the columns gives the same year.
- A holiday and a new year each need a yes that still counts.

### What is only tested

Every other rule is only tested, including these:

- The wording, and choosing it by someone's past, are tested by hand-written cue words. Those would miss a
  rewrite that kept the cue and changed the sense.
- Tests read back what the page shows and asks, and check that it shows no secret trouble. They use the
  map by keyboard, and check that the page fits a phone. From 320 pixels up, a letter's heading has its
  surname in one piece, and a whole stamp that covers nothing.
- Tests check that surnames are found, what Cyril writes, and that he names nobody.
- They check who writes each week, and that the tray has no say in that, in who is landed with a trouble
  or in which new troubles come.
- They check the other prices, the prizes, and that each week's sales add up.
- They cover saving, with damage, full storage, a second tab and older saves. Three saves from the first
  version, and twenty more random years, have to give the same columns as they did then.

The scrapbook's printed layout, and the look of the icons, the faces and the focus, are neither proved nor
tested.

### Where the proofs stop

- They take the tables as given: which group a detail is in, and which advice suits what.
- They don't cover the browser's storage, or how a later version replays a save.
- They don't say that the page hands the rules what you chose or typed.
- The rule about a yes relies on Stet's experimental model of a page. It doesn't say which question was
  asked, or cover two tabs that save at the same instant.
- They don't say that the game never stops with an error.

## Where things are in the code

The code is in site/src, with each file's tests and styles beside it.

- `rules/` is the game, with its claims. Start at `column`, which says who acts. `aftermath` and `tray`
  say what that changes, `queue` who writes next, and `past` what people remember. `year` joins the weeks,
  `game` is what's saved, and `replay` opens it.
- `words/` turns that into prose. Neither folder knows about the page. Read `words/turns.stet` before
  changing a remark, and give each new sentence a cue in the tests.
- `office.stet` holds the page's state, and `views/` draws it. The page tests play by
  `views/playing.tests`, and make saves by `views/saves.tests`.

The spec functions, plain models and cues repeat the code on purpose, so keep them apart from it.

Saves have no version. Changing how towns or postbags are drawn would cut saved years short, with a
warning, or change who acted in them, with none. `rules/saved_years.tests` guards against that. A build
from before the tray drops each draft's `fills_tray` when it saves, leaving no tray up to that week.

The page uses Stet's look, icons, tabs, dialogs, toasts and data table. It leaves tooltips, since a
house's card under the map hides no neighbours, and zoomable, since the map should show the whole town.
List keys move along only one of the map's two axes, and forty names don't need a combobox.
