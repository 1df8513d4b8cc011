import test_tabs { css, open_tab }
import ../rules/details { Edits }
import ./playing { pencil, print }
import ./saves { open_after }

with test_tabs

test "the address book shows confided troubles, and learns more from the follow-ups" {
  tab = open_tab("/")
  tab.click("Notebook")
  tab.type(css("input[type=search]"), "Entwistle")
  expect tab.texts(css("tbody td"))
    == ["Mr Entwistle", "Church Walk", "joiner", "cat", "not confided", "not confided", "0"]

  tab.click("Desk")
  tab.click("Answer Mrs Pargeter")
  pencil(tab, Edits { trade: :cut, trouble: :cut, temper: :cut })
  print(tab)
  tab.click("Notebook")
  tab.type(css("input[type=search]"), "Entwistle")
  expect tab.texts(css("tbody td"))[4..] == ["admirer", "timid", "1"]

  // Her lodger has gone, and she hasn't said what came next.
  tab.type(css("input[type=search]"), "Pargeter")
  expect tab.texts(css("tbody td"))[4..] == ["not confided", "not confided", "0"]
}

test "a search finds two of the seven lodgers, since the rest are still secret" {
  tab = open_tab("/")
  tab.click("Notebook")
  tab.type(css("input[type=search]"), "lodger")
  expect tab.texts(css("tbody td:first-child")) == ["Mrs Pargeter", "Mr Chudley"]
}

test "the address book is right about everyone, and has no trouble that wasn't confided" {
  (tab, year) = open_after(9)
  tab.click("Notebook")
  expect tab.texts(css("tbody td:not(:last-child)")) == year.town.flat_map(person => {
    facts = person.situation
    var row: List<Text> = [person.name(), facts.street.label, facts.trade.name, facts.pet.name]
    row.extend(
      if person.is_trouble_known {
        [facts.trouble.label, facts.temper.name]
      } else {
        ["not confided", "not confided"]
      }
    )
    row
  })
}

test "the notebook gives each outcome its true cause" {
  tab = open_tab("/")
  tab.click("Notebook")
  for (outcome, cause) in [
    ("mended", "suited the trouble, and how they explained it suited the temper"),
    ("passed_on", "The deed was right and the manner wrong"),
    ("unchanged", "The manner was right, but the deed was not"),
    ("worsened", "Neither was right"),
    ("exposed", "fitted nobody but the writer"),
  ] {
    expect tab.has_text(css(".notebook .outcome.{outcome} + span"), cause)
  }
}

test "the notebook explains the tray, and gives its prices" {
  tab = open_tab("/")
  tab.click("Notebook")
  for words in ["earns 6 copies on top", "After 4 further columns", "costs 8 copies"] {
    expect tab.has_text(css(".about-tray"), words)
  }

  expect tab.texts(css(".prices li:nth-last-child(-n + 2) > *"))
    == ["+6", "Settled from the tray", "−8", "Gave up waiting"]
}
