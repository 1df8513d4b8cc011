import test_tabs { BrowserTab, css, open_tab }
import ../rules/advice { Outcome }
import ../rules/column { Column, Role }
import ../rules/saved_years { office_boy, one_exposure, reopened }
import ../rules/town { House, houses }
import ../words/letter { letter_from }
import ./playing { bill, open_saved, pencil, print, take_holiday }

with test_tabs

// In the first week, the four cat owners of Church Walk present a bill and flatter. In the second,
// Mrs Eames is exposed.
fn after_two_weeks() -> BrowserTab {
  tab = open_tab("/")
  tab.click("Answer Mrs Pargeter")
  pencil(tab, ["Cut the trade", "Cut the trouble", "Cut the temper"])
  print(tab)
  tab.click("Next")
  tab.click("Answer Mrs Eames")
  print(tab, counsel: "Bake them a cake.")
  tab.click("Print it anyway")
  tab.click("Scrapbook")
  tab
}

test "an empty scrapbook says what it's for" {
  tab = open_tab("/")
  tab.click("Scrapbook")
  expect tab.has_text(css(".scrapbook"), "Nothing is pasted in yet.")
}

test "each column is annotated with who really acted on it" {
  tab = after_two_weeks()
  expect tab.texts(css(".figures dd")) == ["2", "3", "1", "2", "1"]
  expect tab.texts(css(".clipping small")) == ["1 January", "8 January"]
  expect tab.texts(css(".author p, .also, .scrap li")) == [
    "Really from Mrs Pargeter (re: lodger): mended",
    "Also acted on, in error, by 3:",
    "no better — Miss Quill (re: sister)",
    "made worse — Mr Entwistle (re: admirer), Mr Applejohn (re: trombonist)",
    "Really from Mrs Eames (re: admirer): exposed",
    "It fitted nobody else, so nobody acted.",
  ]
}

test "following one person leaves just the columns that touched them" {
  tab = after_two_weeks()
  tab.type("Follow", "Miss Quill")
  expect tab.texts(css(".clipping small, .followed")) == ["1 January", "Miss Quill"]
  tab.type("Follow", "Mr Mudge")
  expect tab.count(css(".scrap")) == 0 and tab.is_visible("No column has touched them yet.")
  tab.type("Follow", "the whole town")
  expect tab.count(css(".scrap")) == 2
}

test "an old column's replies still quote that column" {
  tab = after_two_weeks()
  tab.click("Read the replies to week 1")
  expect tab.texts(css("dialog blockquote")).map(quoted => quoted.starts_with(bill))
    == [true, true, true, true]
  tab.click("Close")
  expect tab.count(css("blockquote")) == 0
}

test "a look at the scrapbook doesn't disturb the desk" {
  tab = open_tab("/")
  tab.click("Answer Mrs Pargeter")
  tab.click(bill)
  tab.click("Scrapbook")
  tab.click("Desk")
  expect tab.is_checked(bill)
}

// This goes straight from the roles to the notes, without any Response.
fn plain_notes(column: Column) -> List<Text> {
  writer = column.draft.writer
  others = houses().filter(house => house != writer and column.roles[house] is :took_personally(_))
  var notes = List<Text>()
  notes.push(
    if others.is_empty() {
      "It fitted nobody else, so nobody acted."
    } else {
      "Also acted on, in error, by {others.size}:"
    }
  )

  for (outcome, word) in verdicts {
    role = Role.took_personally(outcome)
    if column.roles[writer] == role {
      notes.insert(0, "Really from {plain_name(column, writer)}: {word}")
    }

    names =
      others.filter(house => column.roles[house] == role).map(house => plain_name(column, house))
    if not names.is_empty() { notes.push("{word} — {names.join(", ")}") }
  }

  notes
}

const verdicts: List<(Outcome, Text)> = [
  (:mended, "mended"),
  (:passed_on, "passed on"),
  (:unchanged, "no better"),
  (:worsened, "made worse"),
  (:exposed, "exposed"),
]

fn plain_name(column: Column, house: House) -> Text {
  person = column.town[house]
  heir =
    column.roles.find(:inherited(house)).map(at => ", gone to {column.town[at].name()}") else ""
  "{person.name()} (re: {person.situation.trouble.label}{heir})"
}

// The page replays the save as JavaScript, and the test does so as native code.
test "a year saved by the first version opens with all 52 columns, and every note is true" {
  set_time_limit(2m)
  save = each(one_exposure, office_boy)
  (tab, columns) = (open_saved(save), reopened(save).columns)
  tab.click("Scrapbook")
  expect tab.count(css(".scrap")) == 52
  expect tab.texts(css(".author p, .also, .scrap li")) == columns.flat_map(plain_notes)
  expect tab.texts(css(".printed-letter, .printed-reply")) == columns.flat_map(column => [
    letter_from(column.writer(), column.week).body(column.details),
    column.draft.reply.text(),
  ])
}

test "replies that were left open don't open again by themselves in another year" {
  tab = after_two_weeks()
  tab.click("Read the replies to week 1")
  other = open_tab("/")
  for step in ["Scrapbook", "Begin a new year", "Throw it out"] { other.click(step) }
  take_holiday(other, "For 4 weeks")
  expect tab.count(css(".scrap")) == 4 and tab.count(css(".bundle")) == 0
}
