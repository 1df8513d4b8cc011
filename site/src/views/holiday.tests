import test_tabs { css, open_tab }
import ./playing { after_months_away, begin_new_year, take_holiday }

with test_tabs

test "the office boy writes four columns, which the scrapbook puts down to him" {
  tab = open_tab("/")
  take_holiday(tab, "For 4 weeks")
  expect tab.texts(css(".week")) == ["Week 5 of 52"]
  expect tab.is_visible("Cyril wrote 4 columns. See the scrapbook for the damage.")
  tab.click("Scrapbook")
  expect tab.texts(css(".aside")) == List.filled(4, "Cyril wrote this one. I was away.")
}

test "a holiday can be thought better of" {
  tab = open_tab("/")
  tab.click("For the rest of the year")
  tab.click("Stay")
  expect tab.texts(css(".week")) == ["Week 1 of 52"]
}

test "a holiday that was asked for in one year isn't taken out of the next" {
  tab = open_tab("/")
  take_holiday(tab, "For 4 weeks")
  tab.click("Next")
  tab.click("For the rest of the year")
  other = open_tab("/")
  begin_new_year(other)
  tab.click("Go on holiday")
  expect tab.texts(css(".week")) == ["Week 1 of 52"]
  expect tab.is_visible("The game has moved on in another tab, so nothing was done.")
}

test "the short holiday is offered only while more than four weeks are left" {
  set_time_limit(2m)
  tab = after_months_away(11)
  expect tab.texts(css(".week, .holiday button"))
    == ["Week 45 of 52", "For 4 weeks", "For the rest of the year"]
  take_holiday(tab, "For 4 weeks")
  tab.click("Next")
  expect tab.texts(css(".week, .holiday button")) == ["Week 49 of 52", "For the rest of the year"]
  tab.click("For the rest of the year")
  expect tab.is_visible(
    "The office boy will write 4 columns in your name. He is fourteen. 11 people are waiting in the tray."
  )
}
