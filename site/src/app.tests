import test_tabs { css, open_tab, role }
import ./rules/details { Edits }
import ./rules/samples { all_cut }
import ./rules/saved_years { one_exposure }
import ./views/playing {
  advise, begin_new_year, bill, first_letter, flattery, last_word, pencil, print, take_holiday,
}
import ./views/saves { open_after, open_saved }

with test_tabs

test "the first week goes as README.md shows it" {
  tab = open_tab("/")
  tab.click("Answer Mrs Pargeter")
  expect tab.texts(css(".circulation, .outlook strong")) == ["500", "Mrs Pargeter will be exposed."]
  pencil(tab, Edits { trade: :cut, pet: :cut })
  expect tab.texts(css(".outlook strong")) == ["Mrs Pargeter is safe."]
  print(tab, counsel: bill, manner: flattery)
  expect tab.texts(css(".follow-up h3"))
    == ["Mrs Pargeter", "Mr Chudley", "Dr Okafor", "Mr Rumbold"]
  expect tab.texts(css(".circulation, .stamp")) == ["528", "mended", "mended", "mended", "mended"]
  tab.click("Next")
  expect tab.texts(css("#tray td:first-child b")) == ["Miss Quill", "Miss Thring"]
}

test "a whole year can be played by hand, and every follow-up quotes its own column" {
  set_time_limit(12m)
  tab = open_tab("/")
  for week in 1..=52 {
    expect tab.texts(css(".week")) == ["Week {week} of 52"]
    tab.click(first_letter)
    pencil(tab, Edits { ..all_cut, trade: :kept })
    tab.type(last_word, "Week {week}.")
    print(tab)
    expect tab.texts(css("blockquote"))
      == List.filled(5 + tab.count(css(".complaint")), "{bill} {flattery} Week {week}.")
    tab.click("Next")
  }

  tab.click("Open the scrapbook")
  expect tab.count(css(".scrap")) == 52
}

test "a double click on the press prints one column" {
  tab = open_tab("/")
  tab.click("Answer Mrs Pargeter")
  pencil(tab, Edits { trade: :cut, pet: :cut })
  advise(tab)
  tab.double_click("Send to press")
  expect tab.texts(css(".week")) == ["Week 2 of 52"]
}

test "a damaged save still leaves a game to play" {
  for text in ["not JSON", `{"desk":{"writer":40}}`, `{"desk":{"writer":1}}`] {
    tab = open_saved(text)
    expect tab.count(css(".waiting")) == 3
    tab.close()
  }
}

test "a finished year whose save was cut short isn't replaced without a word" {
  tab = open_saved(one_exposure[..5000])
  expect tab.texts(css(".week")) == ["Week 1 of 52"]
  expect tab.texts(role(:alert))
    == ["Your saved year couldn’t be read, so this is a fresh one. Playing on will replace it."]
  tab.click("Answer Mrs Pargeter")
  expect tab.count(role(:alert)) == 0
}

test "a year that stops short says how much is missing, until the next column replaces it" {
  tab = open_saved(one_exposure.replace(`"writer":5,`, `"writer":35,`))
  tab.click("Next")
  expect tab.texts(css(".week, [role=alert]")) == [
    "Week 3 of 52",
    "Your saved year has 52 columns, but 50 couldn’t be opened. The next column will replace what’s missing.",
  ]
  take_holiday(tab, "For 4 weeks")
  expect tab.texts(css(".week, [role=alert]")) == ["Week 7 of 52"]
}

test "the page warns just when it shows fewer columns than were saved" {
  set_time_limit(2m)
  (sound, damaged) = each(
    // The year comes through these whole.
    (`"own_words":""`, `"own_words":"Chin up."`),
    (`"is_post_read":false`, `"writer":1`),
    // These leave a column whose letter wasn't waiting.
    (`"seed":90`, `"seed":91`),
    (`"writer":5,`, `"writer":35,`),
    // These can't be read at all.
    (`"writer":5,`, `"writer":40,`),
    (`"bill"`, `"invoice"`),
    (`"is_post_read":false`, `"is_post_read":0`),
  )
  tab = open_saved(one_exposure.replace(sound, damaged))
  tab.click("Scrapbook")
  expect tab.count(role(:alert)) == if tab.count(css(".scrap")) < 52 { 1 } else { 0 }
}

test "nothing that was opened or chosen in one year carries over to the next" {
  set_time_limit(2m)
  (tab, year) = open_after(4)
  name = year.town[0].name()
  looked_at = each("a person's columns", "a week's replies", "the address book")
  place = if looked_at == "the address book" { "Notebook" } else { "Scrapbook" }
  tab.click(place)
  match looked_at {
    "a person's columns" => tab.type("Follow", name)
    "a week's replies" => tab.click("Read the replies to week 2")
    else => tab.type(css("input[type=search]"), name)
  }

  other = open_tab("/")
  begin_new_year(other)
  take_holiday(other, "For 4 weeks")
  other.click(place)
  expect tab.texts(css("main")) == other.texts(css("main"))
}

test "the game goes on when the browser won't save it" {
  tab = open_tab("/")
  tab.set_storage_full(true)
  tab.click("Answer Mrs Pargeter")
  pencil(tab, Edits { trade: :cut, pet: :cut })
  print(tab)
  expect tab.texts(css(".week, .circulation")) == ["Week 2 of 52", "528"]
}

test "every screen fits a small phone, even with a long unbroken last word" {
  set_time_limit(2m)
  tab = open_tab("/")
  tab.resize(340, 700)
  always(
    () => not tab.overflows_horizontally(css("html")),
    () => {
      tab.click("Answer Miss Thring")
      tab.type(last_word, "w".repeat(140))
      pencil(tab, Edits { street: :cut, trade: :cut, pet: :cut })
      print(tab)
      tab.click("Scrapbook")
      tab.click("Notebook")
    },
  )
}

test "random clicking never breaks the page" {
  set_time_limit(2m)
  open_tab("/").run_random_steps(120)
}

// The page wrote this while a last word could still have a name in it.
const named_in_print = `{"seed":90,"drafts":[{"writer":0,"edits":{"street":"kept","trade":"cut","pet":"cut","trouble":"kept","temper":"kept"},"reply":{"counsel":"bill","manner":"flattery","own_words":"Chin up, Mrs Pargeter."},"is_by_office_boy":false}],"desk":{"is_post_read":false,"edits":{"street":"kept","trade":"kept","pet":"kept","trouble":"kept","temper":"kept"},"own_words":""}}`

test "a saved column keeps the name that was printed in it, through the columns that follow" {
  reply = "{bill} {flattery} Chin up, Mrs Pargeter."
  tab = open_saved(named_in_print)
  expect tab.texts(css(".week, .circulation, [role=alert]")) == ["Week 2 of 52", "528"]
  expect tab.texts(css(".printed-reply, blockquote")) == List.filled(5, reply)

  tab.click("Next")
  tab.click(first_letter)
  pencil(tab, Edits { ..all_cut, trade: :kept })
  print(tab)
  tab.click("Scrapbook")
  expect tab.texts(css(".scrap .printed-reply")) == [reply, "{bill} {flattery}"]
}
