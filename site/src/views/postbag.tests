import test_tabs { BrowserTab, css, open_tab }
import ../rules/samples { all_cut }
import ./playing {
  advise, begin_new_year, begun, bill, flattery, last_word, no_work, pencil, print, take_holiday,
  work_shown,
}
import ./saves { open_saved, save_key }

with test_tabs

test "the first postbag has a ladder, a lodger and a sister" {
  tab = open_tab("/")
  expect tab.texts(css(".waiting strong")) == ["Miss Thring", "Mrs Pargeter", "Miss Quill"]
  expect tab.texts(css(".waiting small")) == ["6 Pudding Row", "1 Church Walk", "7 Church Walk"]
  letters = tab.texts(css(".waiting .typed"))
  for words in ["in Pudding Row.", "a potter.", "hens.", "return my ladder.", "painfully timid."] {
    expect letters[0].contains(words)
  }

  expect letters[1].contains("my lodger") and letters[2].contains("my sister")
  expect tab.texts(css(".week")) == ["Week 1 of 52"]
}

test "each letter keeps its own work when it's put back, and through a reload" {
  tab = open_tab("/")
  tab.click("Answer Mrs Pargeter")
  pencil(tab, Edits { trade: :cut, pet: :cut })
  advise(tab)
  tab.type(last_word, "Chin up.")
  tab.click("Put it back")
  expect begun(tab) == ["Mrs Pargeter"]

  tab.click("Answer Miss Quill")
  expect work_shown(tab) == no_work
  pencil(tab, Edits { street: :blurred })
  tab.click("Put it back")
  tab.reload()
  expect begun(tab) == ["Mrs Pargeter", "Miss Quill"]

  tab.click("Answer Miss Quill")
  expect work_shown(tab) == ["Blur Keep Keep Keep Keep", ""]
  tab.click("Put it back")
  tab.click("Answer Mrs Pargeter")
  expect work_shown(tab) == ["Keep Cut Cut Keep Keep", bill, flattery, "Chin up."]

  tab.click("Send to press")
  tab.click("Next")
  expect tab.texts(css(".week, .circulation")) == ["Week 2 of 52", "528"]
  expect tab.count(css(".waiting")) == 3 and begun(tab).is_empty()
}

// In this town, the first writer writes again in week 2 if every detail of her letter is cut.
const writes_again = `{"seed":12}`

fn save_in(tab: BrowserTab) -> Text { tab.stored(:local, save_key) else panic("no save") }

// Does one kind of work on the letter on the desk, and gives what should then show.
fn do_work(tab: BrowserTab, kind: Int, writer: Str) -> List<Text> {
  match kind % 4 {
    0 => {
      pencil(tab, Edits { pet: :blurred })
      ["Keep Keep Blur Keep Keep", ""]
    }
    1 => {
      tab.click(bill)
      [no_work[0], bill, ""]
    }
    2 => {
      tab.click(flattery)
      [no_work[0], flattery, ""]
    }
    else => {
      tab.type(last_word, "Dear {writer}, ")
      [no_work[0], "Dear {writer}, "]
    }
  }
}

// Picks up each waiting letter in turn, and gives what's on it.
fn all_work(tab: BrowserTab) -> List<List<Text>> {
  tab.texts(css(".waiting strong")).map(writer => {
    tab.click("Answer {writer}")
    shown = work_shown(tab)
    tab.click("Put it back")
    shown
  })
}

test "every kind of work stays with its own letter, in any tab" {
  set_time_limit(2m)
  first_kind = each(0..4)
  tab = open_tab("/")
  writers = tab.texts(css(".waiting strong"))
  var expected = List<List<Text>>()
  for i, writer in writers {
    tab.click("Answer {writer}")
    expected.push(do_work(tab, first_kind + i, writer))
    tab.click("Put it back")
    expect begun(tab) == writers[..=i]
  }

  expect all_work(open_tab("/")) == expected
}

test "a letter that has only been looked at isn't begun" {
  tab = open_tab("/")
  tab.click("Answer Miss Quill")
  tab.click("Put it back")
  tab.click("Answer Miss Thring")
  pencil(tab, Edits { pet: :cut })
  tab.click("Keep the pet")
  tab.click("Put it back")
  expect tab.count(css(".waiting")) == 3 and begun(tab).is_empty()
}

test "the press, a holiday and a new year each clear all three letters" {
  set_time_limit(2m)
  way = each("the press", "a holiday", "a new year")
  tab = open_saved(writes_again)
  if way == "a new year" {
    take_holiday(tab, "For 4 weeks")
    tab.click("Next")
  }

  writers = tab.texts(css(".waiting strong"))
  for writer in writers {
    tab.click("Answer {writer}")
    tab.type(last_word, "Unsent.")
    pencil(tab, Edits { pet: :cut })
    advise(tab)
    tab.click("Put it back")
  }

  match way {
    "the press" => {
      tab.click("Answer {writers[0]}")
      tab.type(last_word, "Sent.")
      pencil(tab, all_cut)
      tab.click("Send to press")
      tab.click("Next")
      expect tab.texts(css(".waiting strong")).has(writers[0])
    }
    "a holiday" => {
      take_holiday(tab, "For 4 weeks")
      tab.click("Next")
    }
    else => begin_new_year(tab)
  }

  expect begun(tab).is_empty() and all_work(tab) == List.filled(3, no_work)
  expect not save_in(tab).contains("Unsent.")
}

// A tab that was frozen misses what other tabs save, and goes on showing the letter that it had.
test "work in a tab that has fallen behind doesn't land on another letter, or in another week" {
  set_time_limit(2m)
  (kind, is_next_week) = (each(0..4), each(false, true))
  (behind, ahead) = (open_saved(writes_again), open_tab("/", browser: "other"))
  writers = behind.texts(css(".waiting strong"))
  behind.click("Answer {writers[0]}")
  ahead.store(:local, save_key, save_in(behind))
  if is_next_week {
    pencil(ahead, all_cut)
    print(ahead)
    ahead.click("Next")
    ahead.click("Answer {writers[0]}")
  } else {
    ahead.click("Put it back")
    ahead.click("Answer {writers[1]}")
  }

  behind.store(:local, save_key, save_in(ahead), is_heard: false)
  _ = do_work(behind, kind, writers[0])
  expect work_shown(open_tab("/")) == no_work
}

test "a damaged save that opens in an earlier week doesn't bring a later week's work to it" {
  tab = open_saved(writes_again)
  writer = tab.texts(css(".waiting strong"))[0]
  tab.click("Answer {writer}")
  pencil(tab, all_cut)
  print(tab)
  tab.click("Next")
  tab.click("Answer {writer}")
  tab.click(bill)

  damaged = open_saved(save_in(tab).replace(`"drafts":[{"writer":14,`, `"drafts":[{"writer":1,`))
  expect damaged.texts(css(".week")) == ["Week 1 of 52"] and work_shown(damaged) == no_work
}

// The page wrote this while the desk held only one letter's work.
const half_written = `{"seed":90,"drafts":[],"desk":{"is_post_read":true,"writer":0,"edits":{"street":"kept","trade":"kept","pet":"cut","trouble":"kept","temper":"kept"},"counsel":"bill","own_words":"Chin "}}`

test "an older save opens on its half-written reply, which stays with that letter" {
  set_time_limit(2m)
  tab = open_saved(half_written)
  var expected: List<Text> = ["Keep Keep Cut Keep Keep", bill, "Chin "]
  expect tab.texts(css(".signature strong, [role=alert]")) == ["Mrs Pargeter"]
  expect work_shown(tab) == expected
  if each("as it was", "with more work") == "with more work" {
    tab.click(flattery)
    expected.insert(2, flattery)
  }

  tab.click("Put it back")
  tab.reload()
  expect begun(tab) == ["Mrs Pargeter"] and all_work(tab) == [no_work, expected, no_work]
}

test "an older save's work doesn't come back once it has been undone" {
  tab = open_saved(half_written.replace(`"counsel":"bill","own_words":"Chin "`, `"own_words":""`))
  tab.click("Keep the pet")
  tab.click("Put it back")
  tab.click("Answer Mrs Pargeter")
  expect work_shown(tab) == no_work
}
