// What the letters that a column brings say, and how they're headed. morning_post.tests has the
// rest of that screen, and how many of them it opens.
import test_tabs { BoundingBox, BrowserTab, css, open_tab, wait }
import ../rules/details { Edits }
import ../rules/samples { all_cut }
import ../rules/town { houses }
import ../words/letter { letter_from }
import ../words/remarks { takes_it_for_an_answer }
import ./playing {
  after_a_month_away, after_cyrils_year, after_exposing_miss_inchbald, after_the_lodger,
  aim_at_miss_quill, aim_at_miss_thring, cake, first_letter, flattery, job, kinds_shown, last_word,
  marked, mimicry, pencil, print, read_replies, seaside, take_holiday, tea,
}
import ./saves { open_after }

with test_tabs

// The first paragraph of each follow-up, complaint or cancellation, by the name of whoever sent it.
fn openings(tab: BrowserTab, kind: Str) -> Map<Text, Text> {
  (names, texts) = (tab.texts(css(".{kind} h3")), tab.texts(css(".{kind} header + p")))
  Map.of(List.filled_by(names.size, i => i), i => (names[i], texts[i]))
}

fn openings_in_week(tab: BrowserTab, week: Int, kind: Str) -> Map<Text, Text> {
  read_replies(tab, week)
  opened = openings(tab, kind)
  tab.click("Close")
  opened
}

// The words themselves are read in words/. This checks that they reach the screen.
test "later in the year, the post and the scrapbook show each reader's own letter in full" {
  (tab, year) = open_after(each(9, 10, 11))
  column = year.columns[year.columns.size - 1]
  letters = column.responses().map(response => {
    (name, letter) = (response.person.name(), follow_up(column, response))
    [
      name,
      letter.opening,
      letter.quotation,
      letter.report,
      "P.S. {letter.postscript}",
      "{letter.closing}, {name}",
    ]
  })

  parts = ".follow-up :is(h3, p, blockquote, footer small)"
  expect tab.texts(css(parts)) == letters[..min(5, letters.size)].flat_map(letter => letter)
  expect tab.texts(css(".printed-letter, .printed-reply"))
    == [letter_from(column.writer(), column.week).body(column.details), column.draft.reply.text()]
  for outcome in Outcome.all {
    expect marked(tab, "{outcome.name}:not(.heir)")
      == houses()
        .filter(house => column.roles[house] == :took_personally(outcome))
        .map(house => Int(house))
  }

  tab.click("Scrapbook")
  tab.click("Read the replies to week {column.week}")
  expect tab.texts(css(parts)) == letters.flat_map(letter => letter)
}

test "letters read the same in the post and the scrapbook, through a reload and the rest of the year" {
  set_time_limit(2m)
  (tab, _) = open_after(14)
  tab.click("Next")
  tab.click(first_letter)
  pencil(tab, Edits { ..all_cut, temper: :kept })
  print(tab, counsel: cake, manner: tea)
  tab.click(css("button.quiet", showing: "more letter"))
  every_letter = css("article:has(.stamp)")
  posted = tab.texts(every_letter)
  expect ["follow-up", "complaint", "cancellation"].all(kind => tab.count(css(".{kind}")) > 0)

  tab.click("Next")
  take_holiday(tab, "For the rest of the year")
  tab.reload()
  read_replies(tab, 15)
  expect tab.texts(every_letter) == posted
}

test "the scrapbook has a week's follow-ups, then its complaints, and then its cancellations" {
  tab = after_a_month_away()
  tab.click("Answer Miss Lovibond")
  pencil(tab, Edits { ..all_cut, pet: :blurred })
  print(tab, counsel: cake)
  expect tab.texts(css(".circulation")) == ["470"]
  read_replies(tab, 5)
  expect kinds_shown(tab)
    == List<Text>.filled(20, "follow-up") + List<Text>.filled(5, "complaint") + ["cancellation"]
  expect openings(tab, "follow-up")["Mrs Pargeter"].starts_with(
    "They told me that you would never answer my letter of 1 January, and at last I can look them in the eye."
  )
  expect tab.texts(css(".cancellation :is(h3, small, .stamp)"))
    == ["Mrs Pargeter", "Gave up waiting", "cancelled"]
  expect openings(tab, "cancellation")["Mrs Pargeter"].starts_with(
    "Your answer to my letter of 1 January did no good, though it is now propping up a table."
  )
}

// Follow-ups

test "a reader whose own letter was passed over takes the column for the answer to it" {
  tab = open_tab("/")
  tab.click("Answer Mrs Pargeter")
  pencil(tab, Edits { trade: :cut, trouble: :cut, temper: :cut })
  print(tab)

  opened = openings(tab, "follow-up")
  expect opened.keys() == ["Mrs Pargeter", "Mr Entwistle", "Mr Applejohn", "Miss Quill"]
  expect opened.keys().filter(name => takes_it_for_an_answer(opened[name])) == ["Miss Quill"]
  expect opened["Miss Quill"].ends_with(
    " After all, I live in Church Walk and I keep a cat. You said:"
  )
  expect tab.texts(css(".follow-up header small"))[3] == "Did not write it, and had a brazen sister"
}

test "two readers whose letters were passed over say so in different words" {
  tab = open_tab("/")
  tab.click("Answer Mrs Pargeter")
  pencil(tab, all_cut)
  print(tab)
  tab.click("Open 35 more letters")

  opened = openings(tab, "follow-up")
  expect opened.size == 40 and opened["Miss Quill"] != opened["Miss Thring"]
  expect opened.keys().filter(name => takes_it_for_an_answer(opened[name]))
    == ["Miss Quill", "Miss Thring"]
}

test "a reader who has waited in the tray takes the column for their answer, come at last" {
  tab = after_the_lodger()
  aim_at_miss_quill(tab)
  print(tab, counsel: job)
  opened = openings(tab, "follow-up")
  expect opened.keys().filter(name => takes_it_for_an_answer(opened[name])) == ["Miss Quill"]
  expect opened["Miss Quill"].starts_with(
    "Thank you for getting round at last to an answer to my letter of 1 January. After all, "
  )
}

test "someone who has had their answer takes the next column for a further one" {
  tab = open_tab("/")
  tab.click("Answer Mrs Pargeter")
  pencil(tab, all_cut)
  print(tab, counsel: cake, manner: tea)
  tab.click("Open 35 more letters")
  expect takes_it_for_an_answer(openings(tab, "follow-up")["Miss Thring"])

  tab.click("Next")
  tab.click("Answer Mrs Dimmock")
  pencil(tab, all_cut)
  print(tab, counsel: cake, manner: tea)
  tab.click("Open 35 more letters")
  opened = openings(tab, "follow-up")["Miss Thring"]
  expect opened.contains("further answer") and opened.contains("my letter of 1 January")
  expect not opened.contains("at last")
}

test "a writer who was printed whole doesn't forgive the pencil" {
  tab = open_tab("/")
  tab.click("Answer Mrs Pargeter")
  pencil(tab, all_cut)
  print(tab, counsel: cake, manner: tea)
  tab.click("Next")
  tab.click("Answer Mr Larkspur")
  pencil(tab, all_cut)
  print(tab, counsel: mimicry)
  tab.click("Next")
  tab.click("Answer Miss Bellwether")
  pencil(tab, Edits { ..all_cut, pet: :kept })
  print(tab, counsel: seaside)
  tab.click("Next")
  tab.click("Answer Miss Thring")
  print(tab)
  expect tab.texts(css(".circulation")) == ["425"]
  opened = openings(tab, "follow-up")["Miss Thring"]
  expect opened.contains("I am not suspected") and not opened.contains("pencil")
}

test "a mistaken reader's list closes the lodger with a comma" {
  tab = open_tab("/")
  tab.click("Answer Mrs Pargeter")
  pencil(tab, Edits { trade: :cut, pet: :cut })
  print(tab)
  expect tab.has_text(
    css(".follow-up", showing: "Mr Chudley"),
    "I live in Church Walk, I am plagued by my lodger, who neither pays nor leaves, and the person who vexes me is dreadfully proud.",
  )
}

test "an exposed writer's list closes the lodger with a comma, but not an admirer" {
  tab = after_exposing_miss_inchbald()
  expect tab.has_text(
    css(".follow-up"),
    "I am plagued by my lodger, who neither pays nor leaves, and the person who vexes me is painfully timid.",
  )

  tab.click("Next")
  tab.click("Answer Miss Jellicoe")
  print(tab)
  tab.click("Print it anyway")
  expect tab.has_text(
    css(".follow-up"),
    "an admirer who will keep sending me verses and the person who vexes me is perfectly brazen.",
  )
}

// Complaints

test "someone landed with a trouble complains, in the post and the scrapbook, but hasn't acted" {
  tab = after_the_lodger()
  aim_at_miss_quill(tab)
  tab.type(last_word, "<i>Do</i> try.")
  print(tab, counsel: job)
  expect tab.count(css(".follow-up")) == 3
  expect tab.texts(css(".follow-up:has(.passed_on) header :is(h3, small)"))
    == ["Mr Gammage", "Did not write it, and had a forgetful sister"]
  if each("post", "scrapbook") == "scrapbook" { read_replies(tab, 2) }

  expect tab.texts(css(".complaint :is(h3, small, p)")) == [
    "Miss Bellwether",
    "Did not act, and was landed with a forgetful sister",
    "I had always thought your column harmless, until Mr Gammage acted on these words:",
    "Thanks to Mr Gammage, I now have a sister in command of my house. She has moved the piano.",
    "Yours under protest, Miss Bellwether",
  ]
  expect tab.texts(css(".complaint blockquote")) == ["{job} {flattery} <i>Do</i> try."]
}

test "someone who has just asked for advice doesn't complain that she never asked" {
  tab = open_tab("/")
  tab.click("Answer Mrs Pargeter")
  pencil(tab, Edits { ..all_cut, temper: :kept })
  print(tab, counsel: seaside, manner: tea)
  expect tab.texts(css(".circulation")) == ["454"]
  opened = openings(tab, "complaint")["Miss Thring"]
  expect opened.contains("Mrs Blenkin") and not opened.contains("never asked")
  expect tab.has_text(css(".complaint", showing: "Miss Thring"), "{seaside} {tea}")

  expect tab.texts(css(".complaint h3")) == ["Miss Gosling", "Dr Tuppen", "Miss Thring"]
  expect tab.texts(css(".complaint .stamp")) == List.filled(3, "complaint")
  expect opened
    == "This is not what I hoped for when I last wrote to you. I gather that Mrs Blenkin read this:"
  expect tab.texts(css(".complaint .closing"))[2]
    == "Yours, through no fault of my own, Miss Thring"
}

test "people remember being in print, and being made worse, months later" {
  set_time_limit(2m)
  tab = after_cyrils_year()
  expect not openings_in_week(tab, 9, "follow-up")["Miss Lovibond"].contains("not remember writing")
  expect not openings_in_week(tab, 21, "complaint")["Mrs Eames"].contains("harmless")
}

// Cancellations

test "someone who gives up cancels, in the post and the scrapbook, but hasn't acted" {
  tab = after_a_month_away()
  aim_at_miss_thring(tab)
  print(tab, manner: tea)
  if each("post", "scrapbook") == "scrapbook" { read_replies(tab, 5) }

  expect tab.texts(css(".cancellation :is(h3, p)")) == [
    "Mrs Pargeter",
    "My letter of 1 January went unanswered. I hope that it is at least propping up a table. Kindly cancel my Gazette. I shall read next door’s, purely to see how bad it gets.",
    "Your former subscriber, Mrs Pargeter",
  ]
  expect not tab.texts(css(".follow-up h3")).has("Mrs Pargeter")
}

test "someone who is answered and gives up in one week says that the answer did no good" {
  tab = after_a_month_away()
  tab.click("Answer Miss Lovibond")
  pencil(tab, Edits { trade: :cut, pet: :cut, trouble: :cut })
  print(tab, counsel: cake, manner: tea)
  expect tab.texts(css(".circulation")) == ["515"]
  expect tab.has_text(css(".follow-up", showing: "Miss Thring"), "no better")
  expect openings(tab, "follow-up")["Miss Thring"].contains("my letter of 1 January, and at last")

  cancelled = openings(tab, "cancellation")["Miss Thring"]
  expect cancelled.contains(" 1 January") and cancelled.contains("did no good")
  expect not cancelled.contains("unanswered")
  expect openings(tab, "cancellation")["Mrs Pargeter"]
    .starts_with("My letter of 1 January went unanswered")
}

test "a cancellation remembers the advice that its sender took weeks before" {
  set_time_limit(2m)
  tab = after_cyrils_year()
  expect takes_it_for_an_answer(openings_in_week(tab, 34, "follow-up")["Mrs Dimmock"])
  answered = openings_in_week(tab, 38, "cancellation")["Mrs Dimmock"]
  expect answered.contains(" 20 August") and answered.contains("did no good")
  expect not answered.contains("unanswered")

  expect openings_in_week(tab, 10, "follow-up")["Miss Inchbald"].ends_with("You said:")
  landed = openings_in_week(tab, 13, "cancellation")["Miss Inchbald"]
  expect landed.contains(" 26 February") and landed.contains("Mr Kettleby’s ladder-borrower")
  expect landed.contains("did no good") and not landed.contains("waited ever since")
}

// Headings

// A name that takes a third line has been broken in the middle.
const two_lines_of_a_name = 50.0

test "on a small phone, the scrapbook's replies keep each surname on one line" {
  set_time_limit(2m)
  tab = open_tab("/")
  tab.resize(320, 700)
  tab.click("Answer Mrs Pargeter")
  pencil(tab, Edits { trade: :cut, pet: :cut })
  print(tab, counsel: cake, manner: tea)
  read_replies(tab, 1)
  expect tab.texts(css(".bundle h3")) == ["Mrs Pargeter", "Mr Chudley", "Dr Okafor", "Mr Rumbold"]
  for name in tab.bounding_boxes(css(".bundle h3")) { expect name.height < two_lines_of_a_name }
  expect not tab.overflows_horizontally(css("html, .bundle"))
}

fn is_within(inner: BoundingBox, outer: BoundingBox) -> Bool {
  outer.x <= inner.x
    and inner.x + inner.width <= outer.x + outer.width
    and outer.y <= inner.y
    and inner.y + inner.height <= outer.y + outer.height
}

// Measures the heading of every letter that's open, of whatever kind.
fn expect_whole_headings(tab: BrowserTab) {
  wait(1s)
  letter = "article:has(.stamp)"
  for name in tab.bounding_boxes(css("{letter} h3")) { expect name.height < two_lines_of_a_name }
  for description in tab.bounding_boxes(css("{letter} header div")) {
    expect description.width >= 120.0
  }

  sheets = tab.bounding_boxes(css(letter))
  neighbours = tab.bounding_boxes(css("{letter} :is(.portrait, h3, header small, header + p)"))
  for at, stamp in tab.bounding_boxes(css(".stamp")) {
    expect stamp.height < 45.0 and is_within(stamp, sheets[at])
    expect not neighbours.any(other => other.overlaps(stamp))
  }

  expect not tab.overflows_horizontally(css("html, dialog, {letter}, {letter} h3, .stamp"))
}

test "the whole town's headings are whole at every width, in the post and the scrapbook" {
  set_time_limit(3m)
  tab = open_tab("/")
  tab.click("Answer Mrs Pargeter")
  pencil(tab, all_cut)
  print(tab, counsel: cake, manner: tea)
  tab.click("Open 35 more letters")
  if each("post", "scrapbook") == "scrapbook" { read_replies(tab, 1) }

  expect tab.count(css(".stamp")) == 40
  for width in [320, 340, 360, 375, 390, 412, 430, 480, 640, 900, 1280] {
    tab.resize(width, 700)
    expect_whole_headings(tab)
  }
}

test "so is every heading in the replies of Cyril's year, on a small phone" {
  set_time_limit(5m)
  tab = after_cyrils_year()
  tab.resize(320, 700)
  for week in 1..=52 {
    read_replies(tab, week)
    expect_whole_headings(tab)
    tab.click("Close")
  }
}
