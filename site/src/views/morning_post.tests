import test_tabs { BrowserTab, css, open_tab }
import ../rules/details { Edits }
import ../rules/samples { all_cut }
import ../rules/town { House }
import ./playing {
  after_a_month_away, after_months_away, after_the_lodger, aim_at_miss_quill, aim_at_miss_thring,
  bill, cake, first_letter, flattery, job, kinds_shown, last_word, marked, pencil, print,
  take_holiday, tea, vicar,
}
import ./saves { Turn, game_of, open_game }
import ./scenery { doorstep }

with test_tabs

// The other cat owners in Church Walk are Mr Entwistle (a timid admirer), Mr Applejohn (a timid
// trombonist) and Miss Quill (a brazen sister).
test "the post is from just those whom the details fit, and each quotes the printed reply" {
  tab = open_tab("/")
  tab.click("Answer Mrs Pargeter")
  pencil(tab, Edits { trade: :cut, trouble: :cut, temper: :cut })
  tab.type(last_word, `<b>"Chin" up</b> & {smile} 🙂`)
  print(tab)

  reply = "{bill} {flattery} " + `<b>"Chin" up</b> & {smile} 🙂`
  expect tab.texts(css("h2")) == ["3 other readers thought it was about them"]
  expect tab.texts(css(".follow-up h3"))
    == ["Mrs Pargeter", "Mr Entwistle", "Mr Applejohn", "Miss Quill"]
  expect tab.texts(css(".follow-up .stamp")) == ["mended", "made worse", "made worse", "no better"]
  expect tab.texts(css(".follow-up header small"))[..2]
    == ["Really wrote it, and had a proud lodger", "Did not write it, and had a timid admirer"]
  expect tab.texts(css(".printed-letter")) == [
    "I shall be brief, as I am upset. I live in Church Walk. I am fond of animals, and keep a cat. What does one do?",
  ]
  expect tab.texts(css(".printed-reply, blockquote")) == List.filled(5, reply)
  expect tab.texts(css(".sales dt")) == [
    "Details kept × 2",
    "The writer’s trouble mended",
    "People left worse off × 2",
    "Change in circulation",
  ]
  expect tab.texts(css(".sales dd, .circulation")) == ["508", "+8", "+10", "−10", "+8"]
  expect (marked(tab, "mended"), marked(tab, "worsened"), marked(tab, "unchanged"))
    == ([0], [1, 3], [6])
  expect (tab.count(css(".flowers")), tab.count(css(".rain-cloud"))) == (1, 2)
}

test "a trouble that a letter says was passed on is really at that house" {
  tab = open_tab("/")
  tab.click("Answer Mrs Pargeter")
  pencil(tab, Edits { trade: :cut, trouble: :cut, temper: :cut })
  print(tab, manner: vicar)
  expect tab.count(css(".trail")) == 1
  tab.hover(css(".plot.heir"))
  heir = tab.texts(css(".person-card strong"))[0]
  expect tab.texts(css(".report"))[0].ends_with("is now not paying rent to {heir}.")
  expect tab.texts(css(".person-card p"))[1] == "Trouble: a proud lodger. Spirits: low."

  // The trail runs from the pin over the first house to the pin over the heir's.
  (x, y) = doorstep(House(marked(tab, "heir")[0]))
  trail = tab.attribute(css(".trail"), "d") else panic("there's no trail")
  expect trail.starts_with("M34 79Q") and trail.ends_with(" {x} {y - 67}")

  tab.click("Scrapbook")
  expect tab.texts(css(".author p")) == [
    "This was really from Mrs Pargeter, about her lodger. The trouble was only passed on, and went to {heir}.",
  ]
}

test "an exposed writer is the only one to write" {
  tab = open_tab("/")
  tab.click("Answer Miss Thring")
  print(tab)
  tab.click("Print it anyway")
  expect tab.texts(css("h2")) == ["Everybody knows that it was Miss Thring"]
  expect tab.texts(css(".stamp, blockquote")) == ["exposed", "{bill} {flattery}"]
}

test "one mistaken reader is named" {
  tab = open_tab("/")
  tab.click("Answer Miss Thring")
  pencil(tab, Edits { street: :blurred, pet: :cut })
  print(tab)
  expect tab.texts(css("h2")) == ["Mr Kettleby thought it was about him"]
}

test "a sackful of post is opened a few letters at first, and then all of it" {
  tab = open_tab("/")
  tab.click("Answer Miss Quill")
  pencil(tab, all_cut)
  print(tab)
  expect tab.texts(css("h2")) == ["The entire town thought it was about them"]
  expect tab.count(css(".follow-up")) == 5
  tab.click("Open 35 more letters")
  expect tab.count(css(".follow-up")) == 40
}

test "the post waits through a reload, and next week starts with a clean desk and what was learned" {
  tab = open_tab("/")
  tab.click("Answer Mrs Pargeter")
  pencil(tab, Edits { trade: :cut, pet: :cut })
  print(tab)
  tab.reload()
  tab.click("On to this week’s letters")
  tab.click(first_letter)
  expect tab.count(css(".sentence mark")) == 5 and not tab.is_checked(bill)
  expect tab.texts(css(".choice small")) == ["Has worked on lodgers", "Has worked on the proud"]
}

// Every detail is cut every week, so the whole town acts and sales soon fall to nothing.
fn after_ruinous_weeks(weeks: Int) -> BrowserTab {
  open_game(game_of(List.filled(weeks, Turn { edits: all_cut }), fills_tray: false)).0
}

test "a paper that sells nothing has no copies to lose" {
  expect after_ruinous_weeks(11).texts(css(".circulation")) == ["0"]
  expect after_ruinous_weeks(12).texts(css(".circulation, .net dd")) == ["0", "+0"]
}

fn figures(tab: BrowserTab, selector: Str) -> List<Int> {
  tab.texts(css(selector)).map(text => text.replace("−", "-").to_int() else panic("not a number"))
}

test "each week's sales add up to what the masthead moved by, through a fall and a recovery" {
  set_time_limit(2m)
  tab = open_tab("/")
  var circulations: List<Int> = [500]
  for week in 1..=7 {
    // The first six go to the whole town, and the last is good advice about a brazen sister.
    tab.click(first_letter)
    pencil(tab, if week <= 6 { all_cut } else { Edits { street: :cut, trade: :cut, pet: :cut } })
    print(tab, counsel: if week <= 6 { bill } else { job })

    circulations.extend(figures(tab, ".circulation"))
    change = circulations[week] - circulations[week - 1]
    expect figures(tab, ".net dd") == [change]
    expect figures(tab, ".sales :not(.net) > dd").sum() == change
    tab.click("Next")
  }

  expect circulations[4] > 0 and circulations[5..7] == [0, 0] and circulations[7] > 0
}

test "the sales name whoever was settled, and pay for it on top of the usual" {
  tab = after_the_lodger()
  aim_at_miss_quill(tab)
  print(tab, counsel: job)
  expect tab.texts(css("h2")) == ["2 other readers thought it was about them"]
  expect tab.texts(css(".circulation, .sales dd")) == ["549", "+8", "+10", "+2", "−5", "+6", "+21"]
  expect tab.texts(css(".sales dt"))[4] == "Settled from the tray (Miss Quill)"
}

test "one person can be settled at their last chance while another gives up" {
  tab = after_a_month_away()
  expect tab.texts(css(".circulation")) == ["509"]
  aim_at_miss_thring(tab)
  print(tab, manner: tea)
  expect tab.texts(css(".circulation, .sales div:has(small) > *"))
    == ["525", "Settled from the tray (Miss Thring)", "+6", "Gave up waiting (Mrs Pargeter)", "−8"]
}

test "those who give up cost copies even in the week of an exposure" {
  tab = after_a_month_away()
  tab.click("Answer Miss Inchbald")
  print(tab)
  tab.click("Print it anyway")
  expect tab.texts(css(".circulation, .sales dd")) == ["468", "−25", "−16", "−41"]
  expect tab.texts(css(".sales dt"))[1] == "Gave up waiting × 2 (Mrs Pargeter and Miss Thring)"
}

// The whole town acts on the first column, and then four writers are exposed.
test "a sackful of cancellations is opened a few at first, and then all of it" {
  (tab, year) =
    open_game(game_of([Turn { edits: all_cut }] + List.filled(4, Turn { edits: Edits {} })))
  column = year.columns[4]
  gone = leavers(column, :gave_up).map(house => column.town[house].name())
  expect gone.size > 6 and tab.texts(css(".cancellation h3")) == gone[..5]
  tab.click("Open {gone.size - 5} more letters")
  expect tab.texts(css(".cancellation h3")) == gone
}

test "five letters of each kind are open at first, and one button opens the rest of them all" {
  tab = after_a_month_away()
  tab.click("Answer Miss Lovibond")
  pencil(tab, Edits { ..all_cut, street: :blurred })
  print(tab, counsel: cake)
  expect tab.texts(css(".circulation")) == ["466"]
  expect kinds_shown(tab) == List<Text>.filled(5, "follow-up") + List<Text>.filled(5, "complaint")
  tab.click("Open 16 more letters")
  expect kinds_shown(tab) == List<Text>.filled(20, "follow-up") + List<Text>.filled(6, "complaint")
  expect not tab.has_text(css("main"), "more letter")
}

test "the sales name those who gave up, and give back what there were no readers left to lose" {
  set_time_limit(2m)
  tab = after_months_away(6)
  take_holiday(tab, "For 4 weeks")
  expect tab.texts(css(".sales div > *")).chunks(2).map(line => line.join(" ")) == [
    "Details kept +4",
    "Details blurred × 2 +4",
    "People left worse off −5",
    "Gave up waiting × 2 (Mrs Dimmock and Mr Catchpole) −16",
    "No readers left to lose +13",
    "Change in circulation +0",
  ]
  expect tab.texts(css(".circulation")) == ["0"]
}
