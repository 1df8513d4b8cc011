import test_tabs { BrowserTab, css, open_tab }
import ./playing { bill, flattery, print, take_holiday }

with test_tabs

type Question = exposure | holiday | new_year
type Move = begin_a_reply | print_a_column | go_on_holiday | begin_a_year

// Brings the question up, and gives the label of its yes.
fn bring_up(tab: BrowserTab, question: Question) -> Text {
  match question {
    :exposure => {
      tab.click("Answer Mrs Pargeter")
      print(tab)
      "Print it anyway"
    }
    :holiday => {
      tab.click("For the rest of the year")
      "Go on holiday"
    }
    :new_year => {
      take_holiday(tab, "For 4 weeks")
      for step in ["Next", "Scrapbook", "Begin a new year"] { tab.click(step) }
      "Throw it out"
    }
  }
}

fn play(tab: BrowserTab, move: Move) {
  if tab.count(css(".waiting")) == 0 { tab.click("Put it back") }
  match move {
    :begin_a_reply | :print_a_column => {
      tab.click(css(".waiting:last-of-type button"))
      for step in [
        "Cut the trade",
        "Cut the pet",
        "Cut the trouble",
        "Cut the temper",
        bill,
        flattery,
      ] {
        tab.click(step)
      }

      if move == :print_a_column { tab.click("Send to press") }
    }
    :go_on_holiday => take_holiday(tab, "For 4 weeks")
    :begin_a_year => {
      take_holiday(tab, "For 4 weeks")
      for step in ["Scrapbook", "Begin a new year", "Throw it out"] { tab.click(step) }
    }
  }
}

test "a yes never undoes what another tab did while the question was open" {
  set_time_limit(2m)
  tab = open_tab("/")
  yes = bring_up(tab, each(Question.all))
  play(open_tab("/"), each(Move.all))
  save = tab.stored(:local, "aunt-prudence")
  tab.click(yes)
  expect tab.stored(:local, "aunt-prudence") == save
}

test "a yes still counts when another tab has only looked" {
  tab = open_tab("/")
  yes = bring_up(tab, each(Question.all))
  open_tab("/").click("Scrapbook")
  save = tab.stored(:local, "aunt-prudence")
  tab.click(yes)
  expect tab.stored(:local, "aunt-prudence") != save
}
