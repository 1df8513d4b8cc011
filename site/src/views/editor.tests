import test_tabs { css, open_tab }
import ../rules/details { Edits }
import ../rules/samples { all_cut }
import ./playing { marked, pencil }
import ./saves { open_after }

with test_tabs

// Mrs Pargeter is a teacher in Church Walk, with a cat and a proud lodger. In her street, Mr
// Chudley has confided a proud lodger, and Miss Quill and Mr Mossop have confided other troubles.
test "the outlook and the map follow the pencil" {
  tab = open_tab("/")
  tab.click("Answer Mrs Pargeter")
  expect tab.texts(css(".outlook p"))
    == ["Mrs Pargeter will be exposed. These details fit nobody else in town. Blur or cut some."]
  expect tab.count(css(".plot.ruled_out")) == 39

  pencil(tab, Edits { trade: :cut })
  expect tab.texts(css(".outlook p")) == [
    "Mrs Pargeter may be exposed. Nobody else is sure to fit. 2 readers whose trouble you don’t know might.",
  ]
  expect marked(tab, "possible") == [1, 3]

  pencil(tab, Edits { pet: :cut })
  expect tab.texts(css(".outlook p"))
    == ["Mrs Pargeter is safe. But 1 other reader will follow your advice, and 6 more might."]
  expect tab.texts(css(".outlook li")) == ["Mr Chudley, who has a proud lodger"]
  expect marked(tab, "sure") == [5]
  expect marked(tab, "possible") == [1, 2, 3, 4, 7, 9]
}

test "with only a blurred street left, half the town is sure to act, and no secret is shown" {
  tab = open_tab("/")
  tab.click("Answer Mrs Pargeter")
  pencil(tab, Edits { ..all_cut, street: :blurred })
  expect tab.texts(css(".outlook p"))
    == ["Mrs Pargeter is safe. But 19 other readers will follow your advice."]
  expect tab.texts(css(".outlook li"))[3..] == ["Mr Gammage, trouble unknown", "and 15 more"]
  expect tab.texts(css(".sentence ins")) == ["north of the river"]
  expect tab.count(css(".sentence del")) == 5
}

test "the pencil's marks outlast a reload, but don't carry over to another letter" {
  tab = open_tab("/")
  tab.click("Answer Mrs Pargeter")
  pencil(tab, Edits { pet: :cut })
  tab.reload()
  expect tab.attribute("Cut the pet", "aria-pressed") == "true"
  tab.click("Put it back")
  tab.click("Answer Miss Quill")
  expect tab.attribute("Keep the pet", "aria-pressed") == "true"
}

test "later in the year, the map foresees from this week's town, and gives no secret away" {
  (tab, year) = open_after(9)
  writer = year.postbag[0]
  tab.click("Next")
  tab.click("Answer {year.town[writer].name()}")
  pencil(tab, Edits { ..all_cut, trouble: :kept })
  for house, person in year.town {
    (mark, note) = if house == writer {
      ("writer", "wrote to you")
    } else if not person.is_trouble_known {
      ("possible", "might think it’s about them")
    } else if person.situation.trouble == year.town[writer].situation.trouble {
      ("sure", "will think it’s about them")
    } else {
      ("ruled_out", "won’t think it’s about them")
    }

    waits = if year.tray[house] is none { "" } else { " (in the tray)" }
    expect tab.attribute(css("#house-{house}.{mark}"), "aria-label")
      == "{person.name()} {note}{waits}"
    expect tab.count(css("#house-{house} [data-trouble]"))
      == if person.is_trouble_known { 1 } else { 0 }
  }

  expect ["sure", "possible", "ruled_out"].all(mark => not marked(tab, mark).is_empty())
}

test "the marked letter shows what's kept, what's struck out and what's put in" {
  tab = open_tab("/")
  tab.click("Answer Mrs Pargeter")
  pencil(tab, Edits { pet: :blurred, trouble: :cut })
  expect tab.texts(css(".sentence mark")) == ["in Church Walk", "a teacher", "dreadfully proud"]
  expect tab.texts(css(".sentence del"))
    == ["a cat", "I am plagued by my lodger, who neither pays nor leaves."]
  expect tab.texts(css(".sentence ins")) == ["something with fur"]
}
