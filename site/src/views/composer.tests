import test_tabs { css, open_tab }
import ../rules/details { Edits }
import ../rules/samples { all_cut }
import ./playing { advise, bill, flattery, last_letter, last_word, locks, pencil, print }
import ./saves { open_after, open_saved }

with test_tabs

test "a column can't go to press until the reply is whole, and the proof shows what would be printed" {
  tab = open_tab("/")
  tab.click("Answer Mrs Pargeter")
  pencil(tab, Edits { street: :blurred, trade: :cut, pet: :cut, trouble: :blurred })
  expect tab.texts(css(".worth b")) == ["8 copies"]
  tab.click(bill)
  expect tab.is_disabled("Send to press")
  tab.click(flattery)
  tab.type(last_word, "  Chin up, dear. ")
  expect not tab.is_disabled("Send to press")
  expect tab.texts(css(".printed-reply")) == ["{bill} {flattery} Chin up, dear."]
  expect tab.texts(css(".printed-letter")) == [
    "I shall be brief, as I am upset. I live north of the river. I am plagued by someone under my own roof. I should add that my tormentor is dreadfully proud. What does one do?",
  ]
}

test "a half-written reply outlasts a reload, and can be changed" {
  tab = open_tab("/")
  tab.click("Answer Mrs Pargeter")
  tab.click(bill)
  tab.type(last_word, "Chin ")
  tab.reload()
  expect tab.is_checked(bill) and tab.value(last_word) == "Chin "
  tab.click(locks)
  expect tab.is_checked(locks) and not tab.is_checked(bill)
}

test "later in the year, what's printed is the proof that was read" {
  (tab, _) = open_after(9)
  tab.click("Next")
  tab.click(last_letter)
  pencil(tab, Edits { street: :blurred, trade: :cut, pet: :cut, trouble: :cut, temper: :blurred })
  advise(tab)
  tab.type(last_word, "Chin up.")
  proof_read = tab.texts(css(".clipping"))
  tab.click("Send to press")
  expect tab.texts(css(".week")) == ["Week 11 of 52"] and tab.texts(css(".clipping")) == proof_read
}

test "a certain exposure has to be confirmed" {
  tab = open_tab("/")
  tab.click("Answer Mrs Pargeter")
  print(tab)
  tab.click("Keep editing")
  expect tab.texts(css(".week")) == ["Week 1 of 52"]
  tab.click("Send to press")
  tab.click("Print it anyway")
  expect tab.texts(css(".week, .circulation")) == ["Week 2 of 52", "475"]
}

test "a week that another tab has printed isn't printed again from an open question" {
  tab = open_tab("/")
  tab.click("Answer Mrs Pargeter")
  print(tab)
  other = open_tab("/")
  pencil(other, Edits { trade: :cut, pet: :cut })
  other.click("Send to press")
  tab.click("Print it anyway")
  expect tab.texts(css(".week, .circulation")) == ["Week 2 of 52", "528"]
  expect other.texts(css(".week, .circulation")) == ["Week 2 of 52", "528"]
}

test "an open question prints nothing next week, even if the same person has written again" {
  tab = open_saved(`{"seed":12}`)
  writer = tab.texts(css(".waiting strong"))[0]
  tab.click("Answer {writer}")
  print(tab)
  other = open_tab("/")
  pencil(other, all_cut)
  other.click("Send to press")
  other.click("Next")
  expect other.texts(css(".waiting strong")).has(writer)
  tab.click("Print it anyway")
  expect tab.texts(css(".week")) == ["Week 2 of 52"]
}

test "the maxims are about this writer's trouble and its temper" {
  tab = open_tab("/")
  tab.click("Answer Miss Thring")
  expect tab.texts(css(".maxim i")) == [
    "A borrower must feel the cost, or the loss.",
    "The timid need a warm cup or a kindly collar.",
  ]
}

test "a last word with a townsperson's name in it can't go to press, and stays in the box" {
  (words, names) = each(
    ("Chin up, Mrs Pargeter.", "Pargeter"),
    ("chin up, PARGETER", "Pargeter"),
    ("Not a crumb.", "Crumb"),
    ("Ask Mr Mudge’s opinion, or Miss Quill’s.", "Quill and Mudge"),
  )
  tab = open_tab("/")
  tab.click("Answer Mrs Pargeter")
  pencil(tab, Edits { trade: :cut, pet: :cut })
  advise(tab)
  tab.type(last_word, words)
  for _ in 0..2 {
    expect tab.is_disabled("Send to press") and tab.value(last_word) == words
    expect tab.texts(css(".names")) == ["The Gazette prints no names. Take out {names}."]
    tab.reload()
  }

  tab.type(last_word, "Chin up.")
  expect not tab.has_text(css("main"), "prints no names")
  tab.click("Send to press")
  expect tab.texts(css(".week, .circulation")) == ["Week 2 of 52", "528"]
}

const longest_last_word = "Sit up straight, dear, eat a proper breakfast, air the spare room, and remember that nobody was ever the worse for a brisk walk in the rain."

expect longest_last_word.char_count() == 140

test "a last word that names nobody in town is printed, and is quoted whole" {
  words = each("Mind the crumbs.", "Mind the bramble.", longest_last_word)
  tab = open_tab("/")
  tab.click("Answer Mrs Pargeter")
  pencil(tab, Edits { trade: :cut, pet: :cut })
  tab.type(last_word, words)
  expect tab.value(last_word) == words
  print(tab)
  expect tab.texts(css(".printed-reply, blockquote")) == List.filled(5, "{bill} {flattery} {words}")
  expect tab.texts(css(".circulation")) == ["528"]
}

test "a letter that may expose its writer goes to press without a question" {
  tab = open_tab("/")
  tab.click("Answer Miss Quill")
  expect tab.texts(css(".outlook strong")) == ["Miss Quill may be exposed."]
  print(tab)
  expect tab.texts(css("h2")) == ["Everybody knows that it was Miss Quill"]
  expect tab.texts(css(".week, .circulation")) == ["Week 2 of 52", "475"]
}

test "the press asks first just when the outlook is certain, and names the writer" {
  set_time_limit(2m)
  (writer, edits, outlook) = each(
    ("Miss Thring", Edits { street: :cut }, "will be exposed"),
    ("Miss Thring", Edits { trade: :blurred }, "will be exposed"),
    ("Miss Thring", Edits { trouble: :cut }, "will be exposed"),
    ("Miss Thring", Edits { temper: :cut }, "will be exposed"),
    ("Miss Thring", Edits { trouble: :cut, temper: :cut }, "is safe"),
    ("Mrs Pargeter", Edits { pet: :cut }, "will be exposed"),
    ("Mrs Pargeter", Edits { trade: :cut }, "may be exposed"),
    ("Mrs Pargeter", Edits { trade: :cut, pet: :cut }, "is safe"),
  )
  tab = open_tab("/")
  tab.click("Answer {writer}")
  pencil(tab, edits)
  expect tab.texts(css(".outlook strong")) == ["{writer} {outlook}."]
  print(tab)

  is_certain = outlook == "will be exposed"
  expect tab.is_visible("Expose {writer}?") == is_certain
  expect tab.texts(css(".week")) == ["Week {if is_certain { 1 } else { 2 }} of 52"]
}

test "the box takes no more than 140 characters" {
  tab = open_tab("/")
  tab.click("Answer Mrs Pargeter")
  tab.type(last_word, "{longest_last_word}!")
  expect tab.value(last_word) == longest_last_word
}
