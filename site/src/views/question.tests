import test_tabs { BrowserTab, css, open_tab }
import ../rules/details { Edits }
import ../rules/samples { all_cut }
import ./playing {
  advise, after_the_lodger, begin_new_year, bill, last_letter, pencil, print, take_holiday,
}
import ./saves { save_key }

with test_tabs

type Question = exposure | holiday | new_year
type Move = begin_a_reply | print_a_column | go_on_holiday | begin_a_year

// Brings the question up, and gives the label of its yes.
fn bring_up(tab: BrowserTab, question: Question) -> Text {
  match question {
    :exposure => {
      tab.click("Answer Mrs Pargeter")
      print(tab)
      "Print it anyway"
    }
    :holiday => {
      tab.click("For the rest of the year")
      "Go on holiday"
    }
    :new_year => {
      take_holiday(tab, "For 4 weeks")
      tab.click("Next")
      tab.click("Scrapbook")
      tab.click("Begin a new year")
      "Throw it out"
    }
  }
}

fn play(tab: BrowserTab, move: Move) {
  if tab.count(css(".waiting")) == 0 { tab.click("Put it back") }
  match move {
    :begin_a_reply | :print_a_column => {
      tab.click(last_letter)
      pencil(tab, Edits { ..all_cut, street: :kept })
      advise(tab)

      if move == :print_a_column { tab.click("Send to press") }
    }
    :go_on_holiday => take_holiday(tab, "For 4 weeks")
    :begin_a_year => {
      take_holiday(tab, "For 4 weeks")
      begin_new_year(tab)
    }
  }
}

test "a yes never undoes what another tab did while the question was open" {
  set_time_limit(2m)
  tab = open_tab("/")
  yes = bring_up(tab, each(Question.all))
  play(open_tab("/"), each(Move.all))
  save = tab.stored(:local, save_key)
  tab.click(yes)
  expect tab.stored(:local, save_key) == save
}

test "a yes still counts when another tab has only looked" {
  tab = open_tab("/")
  yes = bring_up(tab, each(Question.all))
  open_tab("/").click("Scrapbook")
  save = tab.stored(:local, save_key)
  tab.click(yes)
  expect tab.stored(:local, save_key) != save
}

// A toast is drawn inside an open dialog, and is no part of its question.
fn asked(tab: BrowserTab) -> List<Text> {
  tab.texts(css("dialog :is(h2, p, button):not(.toast *)"))
}

fn about_a_holiday(columns: Str, warnings: Str = "") -> List<Text> {
  [
    "Leave Cyril in charge?",
    "The office boy will write {columns} in your name. He is fourteen.{warnings}",
    "Stay",
    "Go on holiday",
  ]
}

test "a holiday's question says how many columns Cyril will write" {
  set_time_limit(2m)
  tab = open_tab("/")
  tab.click("For the rest of the year")
  expect asked(tab) == about_a_holiday("52 columns")
  tab.click("Stay")
  tab.click("For 4 weeks")
  expect asked(tab) == about_a_holiday("4 columns")
  tab.click("Go on holiday")
  tab.click("Next")
  tab.click("For the rest of the year")
  expect tab.texts(css(".week")) == ["Week 5 of 52"]
  expect asked(tab)
    == about_a_holiday("48 columns", warnings: " 14 people are waiting in the tray.")
  tab.click("Go on holiday")
  tab.click("Scrapbook")
  expect tab.count(css(".scrap")) == 52
}

test "a holiday's question says how many are waiting, and that begun letters will be cleared" {
  tab = after_the_lodger()
  waiting = " 2 people are waiting in the tray."
  tab.click("Answer Mrs Blenkin")
  tab.click("Put it back")
  tab.click("For 4 weeks")
  expect asked(tab) == about_a_holiday("4 columns", warnings: waiting)
  tab.click("Stay")
  tab.click("Answer Mrs Blenkin")
  tab.click(bill)
  tab.click("Put it back")
  tab.click("For 4 weeks")
  expect asked(tab) == about_a_holiday(
    "4 columns",
    warnings: "{waiting} Your work on 1 begun letter will be cleared.",
  )
}

test "it warns of begun letters when nobody is waiting too" {
  tab = open_tab("/")
  for name in ["Miss Quill", "Miss Thring"] {
    tab.click("Answer {name}")
    tab.click(bill)
    tab.click("Put it back")
  }

  tab.click("For 4 weeks")
  expect asked(tab)
    == about_a_holiday("4 columns", warnings: " Your work on 2 begun letters will be cleared.")
}

test "a new year's question says that the scrapbook will be thrown out" {
  tab = open_tab("/")
  _ = bring_up(tab, :new_year)
  expect asked(tab) == [
    "Throw out this scrapbook?",
    "A new year begins with new townspeople, and this year’s columns can’t be got back.",
    "Keep it",
    "Throw it out",
  ]
}

test "an exposure's question says who will be exposed" {
  tab = open_tab("/")
  tab.click("Answer Miss Thring")
  pencil(tab, Edits { street: :cut })
  print(tab)
  expect asked(tab) == [
    "Expose Miss Thring?",
    "These details fit nobody else, so the whole town will know who wrote.",
    "Keep editing",
    "Print it anyway",
  ]
}
