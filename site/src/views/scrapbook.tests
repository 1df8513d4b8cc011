import test_tabs { BrowserTab, css, open_tab }
import ./playing { bill, pencil, print }

with test_tabs

// In the first week, the four cat owners of Church Walk present a bill and flatter. In the second,
// Mrs Eames is exposed.
fn after_two_weeks() -> BrowserTab {
  tab = open_tab("/")
  tab.click("Answer Mrs Pargeter")
  pencil(tab, ["Cut the trade", "Cut the trouble", "Cut the temper"])
  print(tab)
  tab.click("Next")
  tab.click("Answer Mrs Eames")
  print(tab, counsel: "Bake them a cake.")
  tab.click("Print it anyway")
  tab.click("Scrapbook")
  tab
}

test "an empty scrapbook says what it's for" {
  tab = open_tab("/")
  tab.click("Scrapbook")
  expect tab.has_text(css(".scrapbook"), "Nothing is pasted in yet.")
}

test "each column is annotated with who really acted on it" {
  tab = after_two_weeks()
  expect tab.texts(css(".figures dd")) == ["2", "3", "1", "2", "1"]
  expect tab.texts(css(".clipping small")) == ["1 January", "8 January"]
  expect tab.texts(css(".author p, .also, .scrap li")) == [
    "Really from Mrs Pargeter (re: lodger): mended",
    "Also acted on, in error, by 3:",
    "no better — Miss Quill (re: sister)",
    "made worse — Mr Entwistle (re: admirer), Mr Applejohn (re: trombonist)",
    "Really from Mrs Eames (re: admirer): exposed",
    "It fitted nobody else, so nobody acted.",
  ]
}

test "following one person leaves just the columns that touched them" {
  tab = after_two_weeks()
  tab.type("Follow", "Miss Quill")
  expect tab.texts(css(".clipping small, .followed")) == ["1 January", "Miss Quill"]
  tab.type("Follow", "Mr Mudge")
  expect tab.count(css(".scrap")) == 0 and tab.is_visible("No column has touched them yet.")
  tab.type("Follow", "the whole town")
  expect tab.count(css(".scrap")) == 2
}

test "an old column's replies still quote that column" {
  tab = after_two_weeks()
  tab.click("Read the replies to week 1")
  expect tab.texts(css("dialog blockquote")).map(quoted => quoted.starts_with(bill))
    == [true, true, true, true]
  tab.click("Close")
  expect tab.count(css("blockquote")) == 0
}

test "a look at the scrapbook doesn't disturb the desk" {
  tab = open_tab("/")
  tab.click("Answer Mrs Pargeter")
  tab.click(bill)
  tab.click("Scrapbook")
  tab.click("Desk")
  expect tab.is_checked(bill)
}
