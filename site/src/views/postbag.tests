import test_tabs { css, open_tab }

test "the first postbag has a ladder, a lodger and a sister" with test_tabs {
  tab = open_tab("/")
  expect tab.texts(css(".waiting strong")) == ["Miss Thring", "Mrs Pargeter", "Miss Quill"]
  expect tab.texts(css(".waiting small")) == ["6 Pudding Row", "1 Church Walk", "7 Church Walk"]
  letters = tab.texts(css(".waiting .typed"))
  for words in ["in Pudding Row.", "a potter.", "hens.", "return my ladder.", "painfully timid."] {
    expect letters[0].contains(words)
  }

  expect letters[1].contains("my lodger") and letters[2].contains("my sister")
  expect tab.texts(css(".week")) == ["Week 1 of 52"]
}
