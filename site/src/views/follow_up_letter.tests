import test_tabs { BoundingBox, BrowserTab, css, open_tab, wait }
import ../rules/details { Edits }
import ../rules/samples { all_cut }
import ../words/remarks { takes_it_for_an_answer }
import ./playing {
  after_a_month_away, cake, first_letter, mimicry, pencil, print, read_replies, seaside,
  take_holiday, tea,
}
import ./saves { open_after }

with test_tabs

// The first paragraph of this person's follow-up, complaint or cancellation.
fn opening(tab: BrowserTab, kind: Str, name: Str) -> Text {
  at = tab.texts(css(".{kind} h3")).find(name) else panic("{name} sent no {kind}")
  tab.texts(css(".{kind} header + p"))[at]
}

// The scrapbook, once Cyril has written the whole of the first town's year.
fn cyrils_scrapbook() -> BrowserTab {
  tab = open_tab("/")
  take_holiday(tab, "For the rest of the year")
  tab.click("Scrapbook")
  tab
}

fn opening_in_week(tab: BrowserTab, week: Int, kind: Str, name: Str) -> Text {
  tab.click("Read the replies to week {week}")
  opened = opening(tab, kind, name)
  tab.click("Close")
  opened
}

test "someone who is answered and gives up in one week says that the answer did no good" {
  tab = after_a_month_away()
  tab.click("Answer Miss Lovibond")
  pencil(tab, Edits { trade: :cut, pet: :cut, trouble: :cut })
  print(tab, counsel: cake, manner: tea)
  expect tab.texts(css(".circulation")) == ["515"]
  expect tab.has_text(css(".follow-up", showing: "Miss Thring"), "no better")
  expect opening(tab, "follow-up", "Miss Thring").contains("my letter of 1 January, and at last")

  cancelled = opening(tab, "cancellation", "Miss Thring")
  expect cancelled.contains(" 1 January") and cancelled.contains("did no good")
  expect not cancelled.contains("unanswered")
  expect opening(tab, "cancellation", "Mrs Pargeter")
    .starts_with("My letter of 1 January went unanswered")
}

test "someone who has had their answer takes the next column for a further one" {
  tab = open_tab("/")
  tab.click("Answer Mrs Pargeter")
  pencil(tab, all_cut)
  print(tab, counsel: cake, manner: tea)
  tab.click("Open 35 more letters")
  expect takes_it_for_an_answer(opening(tab, "follow-up", "Miss Thring"))

  tab.click("Next")
  tab.click("Answer Mrs Dimmock")
  pencil(tab, all_cut)
  print(tab, counsel: cake, manner: tea)
  tab.click("Open 35 more letters")
  opened = opening(tab, "follow-up", "Miss Thring")
  expect opened.contains("further answer") and opened.contains("my letter of 1 January")
  expect not opened.contains("at last")
}

test "a cancellation remembers the advice that its sender took weeks before" {
  set_time_limit(2m)
  tab = cyrils_scrapbook()
  expect takes_it_for_an_answer(opening_in_week(tab, 34, "follow-up", "Mrs Dimmock"))
  answered = opening_in_week(tab, 38, "cancellation", "Mrs Dimmock")
  expect answered.contains(" 20 August") and answered.contains("did no good")
  expect not answered.contains("unanswered")

  expect opening_in_week(tab, 10, "follow-up", "Miss Inchbald").ends_with("You said:")
  landed = opening_in_week(tab, 13, "cancellation", "Miss Inchbald")
  expect landed.contains(" 26 February") and landed.contains("Mr Kettleby’s ladder-borrower")
  expect landed.contains("did no good") and not landed.contains("waited ever since")
}

test "someone who has just asked for advice doesn't complain that she never asked" {
  tab = open_tab("/")
  tab.click("Answer Mrs Pargeter")
  pencil(tab, Edits { ..all_cut, temper: :kept })
  print(tab, counsel: seaside, manner: tea)
  expect tab.texts(css(".circulation")) == ["454"]
  opened = opening(tab, "complaint", "Miss Thring")
  expect opened.contains("Mrs Blenkin") and not opened.contains("never asked")
  expect tab.has_text(css(".complaint", showing: "Miss Thring"), "{seaside} {tea}")
}

test "people remember being in print, and being made worse, months later" {
  set_time_limit(2m)
  tab = cyrils_scrapbook()
  expect not opening_in_week(tab, 9, "follow-up", "Miss Lovibond").contains("not remember writing")
  expect not opening_in_week(tab, 21, "complaint", "Mrs Eames").contains("harmless")
}

test "a writer who was printed whole doesn't forgive the pencil" {
  tab = open_tab("/")
  tab.click("Answer Mrs Pargeter")
  pencil(tab, all_cut)
  print(tab, counsel: cake, manner: tea)
  tab.click("Next")
  tab.click("Answer Mr Larkspur")
  pencil(tab, all_cut)
  print(tab, counsel: mimicry)
  tab.click("Next")
  tab.click("Answer Miss Bellwether")
  pencil(tab, Edits { ..all_cut, pet: :kept })
  print(tab, counsel: seaside)
  tab.click("Next")
  tab.click("Answer Miss Thring")
  print(tab)
  expect tab.texts(css(".circulation")) == ["425"]
  opened = opening(tab, "follow-up", "Miss Thring")
  expect opened.contains("I am not suspected") and not opened.contains("pencil")
}

test "letters read the same in the post and the scrapbook, through a reload and the rest of the year" {
  set_time_limit(2m)
  (tab, _) = open_after(14)
  tab.click("Next")
  tab.click(first_letter)
  pencil(tab, Edits { ..all_cut, temper: :kept })
  print(tab, counsel: cake, manner: tea)
  tab.click(css("button.quiet", showing: "more letter"))
  every_letter = css("article:has(.stamp)")
  posted = tab.texts(every_letter)
  expect ["follow-up", "complaint", "cancellation"].all(kind => tab.count(css(".{kind}")) > 0)

  tab.click("Next")
  take_holiday(tab, "For the rest of the year")
  tab.reload()
  read_replies(tab, 15)
  expect tab.texts(every_letter) == posted
}

// A name that takes a third line has been broken in the middle.
const two_lines_of_a_name = 50.0

test "on a small phone, the scrapbook's replies keep each surname on one line" {
  set_time_limit(2m)
  tab = open_tab("/")
  tab.resize(320, 700)
  tab.click("Answer Mrs Pargeter")
  pencil(tab, Edits { trade: :cut, pet: :cut })
  print(tab, counsel: cake, manner: tea)
  read_replies(tab, 1)
  expect tab.texts(css(".bundle h3")) == ["Mrs Pargeter", "Mr Chudley", "Dr Okafor", "Mr Rumbold"]
  for name in tab.bounding_boxes(css(".bundle h3")) { expect name.height < two_lines_of_a_name }
  expect not tab.overflows_horizontally(css("html, .bundle"))
}

fn is_within(inner: BoundingBox, outer: BoundingBox) -> Bool {
  outer.x <= inner.x
    and inner.x + inner.width <= outer.x + outer.width
    and outer.y <= inner.y
    and inner.y + inner.height <= outer.y + outer.height
}

// Measures the heading of every letter that's open, of whatever kind.
fn expect_whole_headings(tab: BrowserTab) {
  wait(1s)
  letter = "article:has(.stamp)"
  for name in tab.bounding_boxes(css("{letter} h3")) { expect name.height < two_lines_of_a_name }
  for description in tab.bounding_boxes(css("{letter} header div")) {
    expect description.width >= 120.0
  }

  sheets = tab.bounding_boxes(css(letter))
  neighbours = tab.bounding_boxes(css("{letter} :is(.portrait, h3, header small, header + p)"))
  for at, stamp in tab.bounding_boxes(css(".stamp")) {
    expect stamp.height < 45.0 and is_within(stamp, sheets[at])
    expect not neighbours.any(other => other.overlaps(stamp))
  }

  expect not tab.overflows_horizontally(css("html, dialog, {letter}, {letter} h3, .stamp"))
}

test "the whole town's headings are whole at every width, in the post and the scrapbook" {
  set_time_limit(3m)
  tab = open_tab("/")
  tab.click("Answer Mrs Pargeter")
  pencil(tab, all_cut)
  print(tab, counsel: cake, manner: tea)
  tab.click("Open 35 more letters")
  if each("post", "scrapbook") == "scrapbook" { read_replies(tab, 1) }

  expect tab.count(css(".stamp")) == 40
  for width in [320, 340, 360, 375, 390, 412, 430, 480, 640, 900, 1280] {
    tab.resize(width, 700)
    expect_whole_headings(tab)
  }
}

test "so is every heading in the replies of Cyril's year, on a small phone" {
  set_time_limit(5m)
  tab = cyrils_scrapbook()
  tab.resize(320, 700)
  for week in 1..=52 {
    tab.click("Read the replies to week {week}")
    expect_whole_headings(tab)
    tab.click("Close")
  }
}
