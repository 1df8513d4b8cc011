import test_tabs { css, open_tab }
import ./playing { begin_new_year, take_holiday }

with test_tabs

test "the office boy writes four columns, which the scrapbook puts down to him" {
  tab = open_tab("/")
  take_holiday(tab, "For 4 weeks")
  expect tab.texts(css(".week")) == ["Week 5 of 52"]
  expect tab.is_visible("Cyril wrote 4 columns. See the scrapbook for the damage.")
  tab.click("Scrapbook")
  expect tab.texts(css(".aside")) == List.filled(4, "Cyril wrote this one. I was away.")
}

test "a holiday can be thought better of" {
  tab = open_tab("/")
  tab.click("For the rest of the year")
  tab.click("Stay")
  expect tab.texts(css(".week")) == ["Week 1 of 52"]
}

test "a holiday that was asked for in one year isn't taken out of the next" {
  tab = open_tab("/")
  take_holiday(tab, "For 4 weeks")
  tab.click("Next")
  tab.click("For the rest of the year")
  other = open_tab("/")
  begin_new_year(other)
  tab.click("Go on holiday")
  expect tab.texts(css(".week")) == ["Week 1 of 52"]
  expect tab.is_visible("The game has moved on in another tab, so nothing was done.")
}
