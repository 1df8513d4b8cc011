import test_tabs { css, open_tab }
import ./playing { begun, bill, flattery, no_work, pencil, work_shown }

with test_tabs

test "the first postbag has a ladder, a lodger and a sister" {
  tab = open_tab("/")
  expect tab.texts(css(".waiting strong")) == ["Miss Thring", "Mrs Pargeter", "Miss Quill"]
  expect tab.texts(css(".waiting small")) == ["6 Pudding Row", "1 Church Walk", "7 Church Walk"]
  letters = tab.texts(css(".waiting .typed"))
  for words in ["in Pudding Row.", "a potter.", "hens.", "return my ladder.", "painfully timid."] {
    expect letters[0].contains(words)
  }

  expect letters[1].contains("my lodger") and letters[2].contains("my sister")
  expect tab.texts(css(".week")) == ["Week 1 of 52"]
}

test "each letter keeps its own work when it's put back, and through a reload" {
  tab = open_tab("/")
  tab.click("Answer Mrs Pargeter")
  pencil(tab, ["Cut the trade", "Cut the pet", bill, flattery])
  tab.type("A last word of your own", "Chin up.")
  tab.click("Put it back")
  expect begun(tab) == ["Mrs Pargeter"]

  tab.click("Answer Miss Quill")
  expect work_shown(tab) == no_work
  pencil(tab, ["Blur the street", "Put it back"])
  tab.reload()
  expect begun(tab) == ["Mrs Pargeter", "Miss Quill"]

  tab.click("Answer Miss Quill")
  expect work_shown(tab) == ["Blur Keep Keep Keep Keep", ""]
  pencil(tab, ["Put it back", "Answer Mrs Pargeter"])
  expect work_shown(tab) == ["Keep Cut Cut Keep Keep", bill, flattery, "Chin up."]

  pencil(tab, ["Send to press", "Next"])
  expect tab.texts(css(".week, .circulation")) == ["Week 2 of 52", "528"]
  expect tab.count(css(".waiting")) == 3 and begun(tab).is_empty()
}
