import test_tabs { BrowserTab, css, open_tab }
import ../rules/details { Edits }
import ../rules/saved_years { a_year_away }
import ../rules/town { houses }
import ./playing { after_cyrils_year, begin_new_year, marked, take_holiday }
import ./saves { Turn, game_of, open_after, open_game, open_saved }

with test_tabs

// In the first week, the cat owners of Church Walk act and sales rise by 8. In every later week,
// the writer is exposed.
fn a_year_of_betrayal() -> BrowserTab {
  first = Turn { letter: 1, edits: Edits { trade: :cut, trouble: :cut, temper: :cut } }
  turns = [first] + List.filled(51, Turn { edits: Edits {} })
  (tab, _) = open_game(game_of(turns, fills_tray: false))
  tab.click("On to the year’s reckoning")
  tab
}

test "the reckoning gives the year's figures and prizes" {
  tab = a_year_of_betrayal()
  expect tab.texts(css(".week, .circulation, .reckoning h2"))
    == ["Year’s end", "0", "A Public Nuisance"]
  expect tab.texts(css(".reckoning li p")) == [
    "Mr Entwistle took someone else’s advice once.",
    "Mr Entwistle was left worse off once.",
    "Mrs Pargeter was in print on 1 January, and 3 other readers acted.",
  ]

  // The line goes 500, 508, 483 and on down to nothing, where 600 is at y = 10 and 0 at y = 130.
  expect tab.texts(css(".chart .copies")) == ["0", "300", "600"]
  points = tab.attribute(css("polyline"), "points") else panic("there's no line")
  expect points.starts_with("44,30 53,29 62,34 ") and points.ends_with(" 512,130")

  tab.click("Open the scrapbook")
  expect tab.texts(css(".figures dd")) == ["52", "3", "1", "2", "51"]
}

test "a new year clears the scrapbook only once that's confirmed, and brings new people" {
  tab = after_cyrils_year()
  tab.click("Next")
  tab.click("Begin a new year")
  tab.click("Keep it")
  expect tab.texts(css(".week")) == ["Year’s end"]
  tab.click("Begin a new year")
  tab.click("Throw it out")
  expect tab.texts(css(".week, .circulation")) == ["Week 1 of 52", "500"]

  writers = tab.texts(css(".waiting strong"))
  expect writers.size == 3 and writers != ["Miss Thring", "Mrs Pargeter", "Miss Quill"]
  tab.reload()
  expect tab.texts(css(".waiting strong")) == writers
}

test "a yes to throwing out one year's scrapbook doesn't throw out the next year's" {
  (tab, _) = open_after(1)
  tab.click("Scrapbook")
  tab.click("Begin a new year")
  other = open_tab("/")
  begin_new_year(other)
  take_holiday(other, "For 4 weeks")
  tab.click("Throw it out")
  expect other.texts(css(".week")) == ["Week 5 of 52"]
}

test "the Editor's opinion rises with the circulation" {
  expect [249, 250, 600, 1599, 1600].map(copies => Text(standing(copies).0)) == [
    "A Public Nuisance",
    "A Well-Meaning Meddler",
    "A Sound Woman",
    "A Pillar of the Community",
    "A National Treasure",
  ]
}

test "the reckoning counts the settled and those who gave up" {
  tab = after_cyrils_year()
  tab.click("Next")
  expect tab.texts(css(".circulation, .tray-count")) == [
    "9",
    "Of those in your tray, 6 were settled and 135 gave up. I am overlooking the 14 still waiting.",
  ]
}

test "the first two prizes count times, and the map beside them shows spirits but marks nobody" {
  tab = after_cyrils_year()
  tab.click("Next")
  expect tab.texts(css(".reckoning li p"))[..2] == [
    "Mr Mossop took someone else’s advice 6 times.",
    "Miss Lovibond was left worse off 5 times.",
  ]
  expect marked(tab, "unmarked").size == 40 and tab.count(css(".plot .envelope")) == 0
  expect (tab.count(css(".flowers")), tab.count(css(".rain-cloud"))) == (2, 35)
}

test "the third prize is for a column that was followed, whatever its readers' troubles were" {
  tab = after_cyrils_year()
  tab.click("Next")
  expect tab.texts(css(".reckoning li:nth-child(3) :is(h3, p)")) == [
    "Most widely followed column",
    "Mrs Pargeter was in print on 15 October, and 7 other readers acted.",
  ]
}

// Each entrant's name and score, by the plain meaning of a prize's title. A new title needs an arm.
fn scores_for(title: Str, columns: [Column]) -> List<(Text, Int)> {
  match title {
    "Most suggestible" => houses().map(
      house => (
        columns[0].town[house].name(),
        Int(
          columns.count(
            column => house != column.draft.writer and column.roles[house] is :took_personally(_)
          )
        ),
      )
    )
    "Most put upon" => houses().map(
      house => (
        columns[0].town[house].name(),
        Int(
          columns.count(
            column => column.roles[house] is :took_personally(:worsened) | :inherited(_)
          )
        ),
      )
    )
    "Most widely followed column" => columns.map(
      column => (
        column.writer().name(),
        Int(column.roles.count(role => role is :took_personally(_))),
      )
    )
    else => panic("nobody has said what “{title}” means")
  }
}

test "each prize goes to someone of whom its title is true" {
  set_time_limit(2m)
  (tab, year) = open_after(52, seed: each(1..=6))
  tab.click("Next")
  prizes = tab.texts(css(".reckoning li :is(h3, b)"))
  expect prizes.size == 6
  for prize in prizes.chunks(2) {
    scores = scores_for(prize[0], year.columns)
    best = scores.map(score => score.1).max()
    expect scores.filter(score => score.1 == best).map(score => score.0).has(prize[1])
  }
}

test "a year that was finished before there was a tray has nobody to count" {
  tab = open_saved(a_year_away)
  tab.click("Next")
  expect tab.texts(css(".tray-count")) == ["Of those in your tray, 0 were settled and 0 gave up."]
}
