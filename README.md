# Dear Aunt Prudence

Write the advice column of Little Tattling, where each answer is also followed by every reader who
wrongly believes that the letter was about them.

Each week, choose one of three letters. Keep, blur or cut each of its five details, and watch the map
for who else they fit. Then compose a reply and send it to press. Leave too much in, and the writer is
exposed. Take too much out, and half the town changes the locks on its sister. The results come in
next week's post, and the 52 columns fill a scrapbook that says who really acted on each. The
Notebook tab has the scoring and some hints. To skip ahead, take a holiday and leave the column to
the office boy.

    stet run --watch    # serves it at http://127.0.0.1:8080
    stet test           # needs Node 22.15 or later, and Chromium
    stet prove
    stet release        # writes the site to site/dist

It's written in Stet, whose pages are experimental. It has only been tried in Chromium.

## The rules that it keeps

These are proved, for every town and every way of editing a letter:

- **A reader takes a column personally when every printed detail fits them, and only then.**
- **The writer is exposed when the details fit nobody else, and only then.** Nobody else is ever
  exposed, and an exposure always counts against the circulation.
- **The details that go to print are just those that the pencil left,** and are true of the writer.
- **Consequences are real.** A reader's outcome comes from their own trouble, and next week's town
  agrees with it. A mended trouble has gone, a worsened one stays and lowers their spirits, and
  whoever inherits one has it. Nobody else's trouble or spirits change.
- **A follow-up's quotation is exactly the text of its column's reply.**
- **The forecast doesn't mislead.** A writer who is called safe isn't exposed, and one who "will be
  exposed" is. Its guess about a reader doesn't depend on a trouble that they haven't confided.
- Printing a column leaves the earlier ones as they were, and a year has at most 52. Every trouble
  has some reply that suits it.

These are only tested:

- All of the prose: that a sentence says what its detail means, and that a follow-up tells the story
  of that reader's outcome. The tests spell out samples, and not every story.
- All that the page draws: the quotations on screen, the map, the scrapbook's notes and totals, the
  chart and the address book.
- The table of outcomes, the scores, the prizes, the choice of each week's letters, and the office boy.
- Saving, including a damaged save, full storage and a second tab, and fitting a phone.

The printed layout of the scrapbook is neither proved nor tested.

## Where the brief was silent

- Everyone always has one trouble. When it's mended or passed on they find a new one, which is secret
  until they write. A trouble that's passed to someone takes the place of their own, and if there's no
  bystander to take it, it leaves town.
- A detail is one of five facts: street, trade, pet, trouble, and the temper of whoever causes it. The
  rest of a letter says nothing about its writer. With all five cut, the whole town acts.
- An exposed writer never gets to follow the advice, and goes half a year back in the queue to write.
- The player's own last word is printed and quoted, but nobody acts on it or counts it as a detail,
  even if it names the writer.
- The first year is in the same town for everyone. Each new year has a random town, and replaces the
  old scrapbook.
- The browser saves the seed and the drafts, and the year is replayed from them. So a change to how
  towns or postbags are drawn would cut short the years that people have saved.

## The code

In site/src, `rules/` is the game, with its claims, and `words/` turns it into prose. Neither knows
about the page. `office.stet` holds the state, and `views/` draws it. Start at `rules/column.stet`.

It uses Stet's look, icons, tabs, dialogs, toasts and data table. These parts were left:

- Tooltips, since a house's card goes under the map, where it hides no neighbours.
- Zoomable, since the point of the map is to see the whole town at once.
- List keys, which move along one axis where the map has two.
- The combobox, since a plain select does for forty names.
