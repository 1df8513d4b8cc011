import test_tabs { BrowserTab, css, open_tab }
import ../rules/advice { Outcome }
import ../rules/column { Column, Role }
import ../rules/details { Edits }
import ../rules/saved_years { office_boy, one_exposure, reopened, two_troubles }
import ../rules/town { House, Person, houses, surnames_in }
import ../rules/tray { leavers }
import ../words/about
import ../words/letter { letter_from }
import ../words/phrases { mentions_any_fact }
import ./playing {
  after_a_month_away, after_cyrils_year, aim_at_miss_thring, begin_new_year, bill, cake, pencil,
  print, take_holiday, tea,
}
import ./saves { open_after, open_saved }

with test_tabs

// In the first week, the four cat owners of Church Walk present a bill and flatter. In the second,
// Mrs Eames is exposed.
fn after_two_weeks() -> BrowserTab {
  tab = open_tab("/")
  tab.click("Answer Mrs Pargeter")
  pencil(tab, Edits { trade: :cut, trouble: :cut, temper: :cut })
  print(tab)
  tab.click("Next")
  tab.click("Answer Mrs Eames")
  print(tab, counsel: cake)
  tab.click("Print it anyway")
  tab.click("Scrapbook")
  tab
}

test "an empty scrapbook says what it's for" {
  tab = open_tab("/")
  tab.click("Scrapbook")
  expect tab.has_text(css(".scrapbook"), "Nothing is pasted in yet.")
}

test "each column is annotated with who really acted on it" {
  tab = after_two_weeks()
  expect tab.texts(css(".figures dd")) == ["2", "3", "1", "2", "1"]
  expect tab.texts(css(".clipping small")) == ["1 January", "8 January"]
  expect tab.texts(css(".author p, .also, .scrap li")) == [
    "This was really from Mrs Pargeter, about her lodger. I am glad to say that the matter is mended.",
    "Quite mistakenly, 3 other readers acted on it.",
    "No harm was done, but life is no better for Miss Quill with her sister.",
    "It grieves me that things were made worse for Mr Entwistle with his admirer, and for Mr Applejohn with his trombonist.",
    "In truth, this was Mrs Eames, about her admirer. Too much was left in, and she was exposed.",
    "It fitted nobody else, so nobody acted.",
  ]
}

test "following one person leaves just the columns that touched them" {
  tab = after_two_weeks()
  tab.type("Follow", "Miss Quill")
  expect tab.texts(css(".clipping small, .followed")) == ["1 January", "Miss Quill"]
  tab.type("Follow", "Mr Mudge")
  expect tab.count(css(".scrap")) == 0 and tab.is_visible("No column has touched them yet.")
  tab.type("Follow", "the whole town")
  expect tab.count(css(".scrap")) == 2
}

test "the figures stay the whole town's while one person is followed" {
  set_time_limit(2m)
  tab = after_cyrils_year()
  tab.click("Scrapbook")
  tab.type("Follow", "Mrs Eames")
  expect tab.texts(css(".clipping small")) == [
    "15 January", "12 February", "19 March", "16 April", "21 May", "18 June", "20 August",
    "15 October", "12 November",
  ]
  expect tab.texts(css(".figures dd")) == ["52", "101", "19", "87", "1"]
}

test "an old column's replies still quote that column" {
  tab = after_two_weeks()
  tab.click("Read the replies to week 1")
  expect tab.texts(css("dialog blockquote")).map(quoted => quoted.starts_with(bill))
    == [true, true, true, true]
  tab.click("Close")
  expect tab.count(css("blockquote")) == 0
}

test "a look at the scrapbook doesn't disturb the desk" {
  tab = open_tab("/")
  tab.click("Answer Mrs Pargeter")
  tab.click(bill)
  tab.click("Scrapbook")
  tab.click("Desk")
  expect tab.is_checked(bill)
}

// This goes straight from the roles to the notes, without any Response. It gives each note from its
// first fact on, since the words before that change from week to week.
fn plain_notes(column: Column) -> List<Text> {
  writer = column.draft.writer
  others = houses().filter(house => house != writer and column.roles[house] is :took_personally(_))
  var notes: List<Text> = [
    plain_note_on_writer(column),
    match others.size {
      0 => "It fitted nobody else, so nobody acted."
      1 => " one other reader acted on it."
      else => " {others.size} other readers acted on it."
    },
  ]

  for (outcome, word) in verdicts {
    var told = others
      .filter(house => column.roles[house] == :took_personally(outcome))
      .map(house => {
        person = column.town[house]
        if outcome == :passed_on {
          "by {person.name()}, whose {person.situation.trouble.label} {plain_whereabouts(column, house)}"
        } else {
          "for {person.name()} with {plain_trouble(person)}"
        }
      })

    if told.size > 1 { told[told.size - 1] = "and {told[told.size - 1]}" }
    if not told.is_empty() { notes.push(" {word} {told.join(", ")}.") }
  }

  notes
}

const verdicts: List<(Outcome, Text)> = [
  (:mended, "mended"),
  (:passed_on, "passed on"),
  (:unchanged, "no better"),
  (:worsened, "made worse"),
]

fn plain_note_on_writer(column: Column) -> Text {
  (house, person) = (column.draft.writer, column.writer())
  fate: Text = match column.roles[house] {
    :took_personally(:mended) => "I am glad to say that the matter is mended"
    :took_personally(:passed_on) =>
      "The trouble was only passed on, and {plain_whereabouts(column, house)}"
    :took_personally(:unchanged) => "After all that, things are no better"
    :took_personally(:worsened) => "I am sorry to say that things were made worse"
    else => "Too much was left in, and {if person.title == :mr { "he" } else { "she" }} was exposed"
  }

  " {person.name()}, about {plain_trouble(person)}. {fate}."
}

fn plain_trouble(person: Person) -> Text {
  "{if person.title == :mr { "his" } else { "her" }} {person.situation.trouble.label}"
}

fn plain_whereabouts(column: Column, house: House) -> Text {
  column.roles.find(:inherited(house)).map(at => "went to {column.town[at].name()}")
    else "has left town"
}

// The page replays the save as JavaScript, and the test does so as native code.
test "a year saved by the first version opens with all 52 columns, and every note is true" {
  set_time_limit(2m)
  save = each(one_exposure, office_boy, two_troubles)
  (tab, columns) = (open_saved(save), reopened(save).columns)
  tab.click("Scrapbook")
  expect tab.count(css(".scrap")) == 52
  (notes, facts) = (tab.texts(css(".author p, .also, .scrap li")), columns.flat_map(plain_notes))
  expect notes.size == facts.size
  for i, note in notes {
    lead = note.strip_suffix(facts[i]) else panic("“{note}” doesn't end with “{facts[i]}”")
    expect surnames_in(lead, columns[0].town).is_empty() and not mentions_any_fact(lead)
  }

  expect tab.texts(css(".printed-letter, .printed-reply")) == columns.flat_map(column => [
    letter_from(column.writer(), column.week).body(column.details),
    column.draft.reply.text(),
  ])
}

test "replies that were left open don't open again by themselves in another year" {
  tab = after_two_weeks()
  tab.click("Read the replies to week 1")
  other = open_tab("/")
  begin_new_year(other)
  take_holiday(other, "For 4 weeks")
  expect tab.count(css(".scrap")) == 4 and tab.count(css(".bundle")) == 0
}

test "a column names the settled and those who gave up, also when following one of them" {
  tab = after_a_month_away()
  aim_at_miss_thring(tab)
  print(tab, manner: tea)
  tab.click("Scrapbook")
  notes: List<Text> = [
    "That settled Miss Thring, who had been waiting in my tray.",
    "I am sorry that Mrs Pargeter gave up waiting, and cancelled.",
  ]
  expect tab.texts(css(".scrap:last-child .on-tray")) == notes

  tab.type("Follow", "Mrs Pargeter")
  expect tab.texts(css(".clipping small, .on-tray")) == ["29 January"] + notes
  expect tab.texts(css(".followed")) == ["Mrs Pargeter"]
  expect tab.count(css(".on-tray .followed")) == 1

  tab.type("Follow", "Miss Thring")
  expect tab.texts(css(".scrap:last-child .on-tray .followed")) == ["Miss Thring"]
}

test "every column of a year names just those whom it settled, and those who gave up" {
  set_time_limit(2m)
  (tab, year) = open_after(52)
  tab.click("Scrapbook")
  for column in year.columns {
    settled = about.names(column.town, leavers(column, :settled))
    gone = about.names(column.town, leavers(column, :gave_up))
    var notes = List<Text>()
    if settled != "" {
      notes.push("That settled {settled}, who had been waiting in my tray.")
    }

    if gone != "" {
      notes.push("I am sorry that {gone} gave up waiting, and cancelled.")
    }

    expect tab.texts(css(".scrap:nth-child({column.week}) .on-tray")) == notes
  }
}
