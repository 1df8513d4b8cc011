# Reviews

## 9 January 2027, of 8ce0ad0

I found three bugs, all in what the townspeople's letters say. I found none in who acts, who is
exposed, the tray, the scores or saving.

I read the rules, the words and the views, and played the built page in Chromium. I tried:

- Cyril's whole year, and a year at 320 pixels with every detail cut and a last word of 140 letters.
- The signatures of the ticket's cases 1, 2, 5 and 6, and Cyril's of 8 January.
- Last words with names, markup, emoji and an input method.
- Double taps and a held Enter on the questions.
- Two tabs, also saving at the same moment, and going Back to a page that the other had overtaken.
- Full storage, a save cut short, dark mode, and printing the scrapbook to PDF.
- A search of Cyril's year in eight towns, and of many columns in the first, for letters that
  contradict what their sender had done.

### Bugs, worst first

Each starts in week 1 of the first town. Details that aren't mentioned are kept.

**1. Someone who has just asked for advice complains that she never asked for it.**

- Input: answer Mrs Pargeter, cut the street, the trade, the pet and the trouble, and print the seaside
  with tea.
- Right answer: a complaint from Miss Thring that doesn't deny her letter, which was in that week's
  postbag and asked for advice. README.md says "Nobody forgets the letter that they've just sent", and
  the owner has already called the same slip a fault in a follow-up.
- What it did: her complaint opens "I never asked for your opinion, and yet I am paying for it."
  People who are in the tray for an earlier unanswered letter say it too.

**2. In one morning's post, the same person says that a letter was answered and that it wasn't.**

- Input: take a holiday of 4 weeks. Answer Miss Lovibond, cut the trade, the pet and the trouble, and
  print the cake with tea.
- Right answer: Miss Thring is no better and gives up, so she sends a follow-up and a cancellation, as
  README.md says. The two should agree about her letter, since she has taken this column for its answer
  and acted on it.
- What it did: the follow-up opens "They told me that you would never answer my letter of 1 January, and
  at last I can look them in the eye." The cancellation opens "My letter of 1 January went unanswered".
  It happened in seven of Cyril's eight years. In the first town, see Dr Tuppen's replies to week 7.

**3. A writer forgives the editing of a letter that was printed whole.**

- Input: print these four columns.
  1. Mrs Pargeter, with all five details cut, and the cake with tea.
  2. Mr Larkspur, with all five cut, and "Do just as they do" with flattery.
  3. Miss Bellwether, with all but the pet cut, and the seaside with flattery.
  4. Miss Thring, with all five kept, and the bill with flattery.
- Right answer: a follow-up that doesn't say that her letter was edited. SPEC.md has follow-ups describe
  what really happened, and the sales on the same page say "Details kept × 5".
- What it did: she opens "You took a pencil to my prose, but as I am not suspected I forgive you."

### For the owner to decide

These may be deliberate, and README.md names or implies each. I tried them all.

- **A printed scrapbook can be part of the year without saying so.** After Cyril's whole year, follow
  Mrs Pargeter and print. The paper has 10 columns under the figure "52 Columns", and doesn't say that
  anyone was being followed. Printing is the only way to keep a year before it's thrown out.
- **A letter whose street was blurred or cut is signed with no street,** though the ticket says each
  letter. Blur Mrs Pargeter's, and she is just "— Much Provoked". This is README.md's open question.
- **A last word can still give the writer away.** With Mrs Pargeter's trade and pet cut, "The Pargeters
  were always proud." and "Chin up, Mrs P. of 1 Church Walk." both go to press. She isn't exposed, and
  the circulation rises to 528.
- **One click replaces a save that couldn't be read.** With the last three characters of a finished
  year's save missing, the page warns, and picking up any letter then replaces it without a question.
  The browser keeps the text under "aunt-prudence.unread", but the page has no way back to it.
- **A save that has lost its tray marks opens with another score, and no warning.** README.md says that
  a build from before the tray drops them. With them taken out by hand, Cyril's year ends at 562, not 9.

## 9 January 2027, a second look, of 2e9b981

I found three more bugs, all small: a prize for something that didn't happen, letters that deny
earlier weeks, and names broken in two on a small phone. I found none in who acts, who is exposed, the
tray, the scores or saving. The program hasn't changed since the review above, so its bugs stand.

I played the released page in Chromium, and looked where that review didn't:

- Six years of random columns, in six towns. Each week I checked what the page showed against a separate
  model of the rules: who acted, the outcomes, exposure and its forecast, the tray and the circulation.
- The reckoning's prizes, and each person's letters from one week to the next.
- The address book's search and sorting, the map by touch, and the scrapbook's "Read the replies".
- Ten window sizes from 320 to 1024 pixels wide, with phones on their sides.
- Double clicks on "Answer", "Send to press" and "On to this week's letters", at six sizes.
- Choosing advice by keyboard, and editing and undoing in the middle of a last word.
- A slow load, storage that's blocked or cleared, and a second tab after a save has failed.

### Bugs, worst first

Each starts in week 1 of the first town.

**1. "Most widely shared trouble" can go to a trouble that none of its readers shared.**

- Input: take a holiday for the rest of the year, and press "Next".
- Right answer: a prize whose title is true of its winner. Mr Rumbold's ladder-borrower of 6 August, for
  one, was shared by all three of the others who acted.
- What it did: "Most widely shared trouble: Mrs Pargeter was in print on 15 October, and 7 other readers
  acted." Her trouble was a lodger, and it was cut from the letter. The scrapbook shows that none of the
  seven had one: six had a ladder-borrower, and one a marrow rival.

**2. People deny what they wrote to say in an earlier week.** The review above found such slips within
one week. Mending those alone would leave these.

- Input: take a holiday for the rest of the year. In the scrapbook, read Mrs Eames's replies to 15
  January, 19 March and 21 May, and Mrs Dimmock's to 20 August and 17 September.
- Right answer: letters that agree with what their senders have already reported. SPEC.md has the post
  describe real consequences, and the scrapbook keeps these letters together.
- What it did: Mrs Eames writes twice that the advice made things worse, and then complains "I had always
  thought your column harmless". Writers who were exposed say it too, even the very next week. Mrs Dimmock
  writes "I searched the Gazette for the answer to my letter, and there it was", and then cancels with "My
  letter of 20 August went unanswered". Both slips turned up in all seven years that I searched.

**3. On a small phone, the scrapbook's replies break people's names in the middle.**

- Input: in a window 320 pixels wide, answer Mrs Pargeter, cut the trade and the pet, and print the cake
  with tea. Open the scrapbook, and press "Read the replies".
- Right answer: each surname in one piece, as it is in the morning's post at that width. The ticket names
  320 pixels as a size that the page is used at.
- What it did: her letter is headed "Mrs / Parget / er" on three lines, and the next "Mr / Chudle / y".
  In Cyril's year, 157 of the 316 letters have a broken name. None has at 360 pixels. The count will
  depend on the device's fonts.

### For the owner to decide

- **The same letter can be answered "at last" after its writer has already had the answer.** Answer Mrs
  Pargeter and then Mrs Dimmock, each with all five details cut, and the cake with tea. Miss Thring first
  writes "I knew that the answer was for me". A week later she writes "Thank you for getting round at last
  to an answer to my letter of 1 January." README.md's rule for those who were passed over asks for both.
