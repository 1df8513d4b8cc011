import test_tabs { BrowserTab, css, open_tab, role }
import ../rules/details { Edits, Treatment }
import ../rules/facts { Street }
import ../rules/saved_years { four_weeks_away, office_boy, reopened }
import ../words/letter { letter_from }
import ./playing { after_a_month_away, after_exposing_miss_inchbald, begun, pencil, print }
import ./saves { open_saved }

with test_tabs

fn signatures(tab: BrowserTab) -> List<Text> { tab.texts(css(".clipping .signed")) }

// Starts on the morning after the year's only column.
fn expect_signed_everywhere(tab: BrowserTab, signature: Text) {
  expect signatures(tab) == [signature]
  tab.reload()
  expect tab.count(css(".sales")) == 1 and signatures(tab) == [signature]
  tab.click("Scrapbook")
  expect tab.count(css(".scrap")) == 1 and signatures(tab) == [signature]
  tab.reload()
  tab.click("Scrapbook")
  expect tab.count(css(".scrap")) == 1 and signatures(tab) == [signature]
}

test "a letter is signed with its street in the proof, the post and the scrapbook" {
  tab = open_tab("/")
  tab.click("Answer Mrs Pargeter")
  pencil(tab, Edits { trade: :cut, pet: :cut })
  expect signatures(tab) == ["— Much Provoked, of Church Walk"]
  expect tab.has_text(css(".signature"), "Mrs Pargeter (please print as “Much Provoked”)")
  print(tab)
  expect tab.texts(css(".circulation")) == ["528"]
  expect_signed_everywhere(tab, "— Much Provoked, of Church Walk")
}

test "a street that was blurred or cut is nowhere in the clipping" {
  street = each(Treatment.blurred, :cut)
  tab = open_tab("/")
  tab.click("Answer Mrs Pargeter")
  pencil(tab, Edits { street, trade: :cut, pet: :cut })
  expect signatures(tab) == ["— Much Provoked"]
  tab.click("Keep the street")
  expect signatures(tab) == ["— Much Provoked, of Church Walk"]
  pencil(tab, Edits { street })
  print(tab)
  expect_signed_everywhere(tab, "— Much Provoked")
  expect not tab.has_text(css(".clipping"), "Church Walk")
}

test "each proof is signed with its own writer's street" {
  tab = open_tab("/")
  tab.click("Answer Miss Thring")
  expect signatures(tab) == ["— Only Human, of Pudding Row"]
  tab.click("Put it back")
  tab.click("Answer Miss Quill")
  expect signatures(tab) == ["— Nonplussed, of Church Walk"]
}

// He blurred the street on 1 January, kept it on the 8th, and cut it in the other two weeks.
test "Cyril's columns are signed the same way, also in a save from before" {
  is_saved = each(false, true)
  tab = if is_saved { open_saved(four_weeks_away) } else { after_a_month_away() }
  expect tab.texts(css(".circulation")) == ["509"] and tab.count(role(:alert)) == 0
  if is_saved { expect begun(tab) == ["Miss Inchbald"] }
  tab.click("Scrapbook")
  expect tab.texts(css(".clipping small"))[1] == "8 January"
  expect signatures(tab)
    == ["— Nonplussed", "— Hard Done By, of Pudding Row", "— Much Provoked", "— Long-Suffering"]
}

test "an exposed writer's column is signed too" {
  tab = after_exposing_miss_inchbald()
  expect signatures(tab) == ["— In Two Minds, of Goose Green"]
  expect tab.texts(css(".circulation")) == ["468"]
}

test "in a saved year, just the columns that kept their street are signed with it" {
  set_time_limit(2m)
  tab = open_saved(office_boy)
  tab.click("Scrapbook")
  expected = reopened(office_boy).columns.map(column => {
    (writer, is_kept) = (column.writer(), column.draft.edits.street == :kept)
    street = if is_kept { ", of {writer.situation.street.label}" } else { "" }
    "— {letter_from(writer, column.week).pen_name}{street}"
  })

  expect signatures(tab) == expected
  expect Street.all.all(street => expected.any(signature => signature.ends_with(street.label)))
}

// A line of a clipping is 21 pixels high, and the scrapbook's tilt adds a few more.
fn expect_to_fit(tab: BrowserTab, clipping: Str) {
  expect tab.texts(css("{clipping} .signed")) == ["— One Who Has Had Enough, of Goose Green"]
  paper = tab.bounding_box(css(clipping))
  for part in [".signed", ".of-street"] {
    box = tab.bounding_box(css("{clipping} {part}"))
    expect paper.x <= box.x and box.x + box.width <= paper.x + paper.width
  }

  expect tab.bounding_box(css("{clipping} .of-street")).height < 30
  expect tab.bounding_box(css("{clipping} .signed")).height < 55
  expect not tab.overflows_horizontally(css(clipping))
  expect not tab.overflows_horizontally(css("html"))
}

test "the longest signature stays inside its clipping on a phone, with its street on one line" {
  set_time_limit(2m)
  tab = after_exposing_miss_inchbald()
  tab.resize(each(320, 360, 400), 700)
  tab.click("Next")
  tab.click("Answer Miss Jellicoe")
  expect_to_fit(tab, ".clipping")
  print(tab)
  tab.click("Print it anyway")
  expect_to_fit(tab, ".clipping")
  tab.click("Scrapbook")
  expect_to_fit(tab, ".scrap:last-child .clipping")
}
