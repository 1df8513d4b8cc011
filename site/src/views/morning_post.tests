import test_tabs { BrowserTab, css, open_tab }
import ../rules/advice { Outcome }
import ../rules/details { Edits }
import ../rules/samples { all_cut }
import ../rules/town { House, houses }
import ../words/follow_up { follow_up }
import ../words/letter { letter_from }
import ../words/remarks { takes_it_for_an_answer }
import ./playing {
  after_a_month_away, after_exposing_miss_inchbald, after_the_lodger, aim_at_miss_quill,
  aim_at_miss_thring, bill, first_letter, flattery, job, last_word, marked, pencil, print,
  read_replies, tea, vicar,
}
import ./scenery { doorstep }
import ./saves { Turn, game_of, open_after, open_game }

with test_tabs

// The other cat owners in Church Walk are Mr Entwistle (a timid admirer), Mr Applejohn (a timid
// trombonist) and Miss Quill (a brazen sister).
test "the post is from just those whom the details fit, and each quotes the printed reply" {
  tab = open_tab("/")
  tab.click("Answer Mrs Pargeter")
  pencil(tab, Edits { trade: :cut, trouble: :cut, temper: :cut })
  tab.type(last_word, `<b>"Chin" up</b> & {smile} 🙂`)
  print(tab)

  reply = "{bill} {flattery} " + `<b>"Chin" up</b> & {smile} 🙂`
  expect tab.texts(css("h2")) == ["3 other readers thought it was about them"]
  expect tab.texts(css(".follow-up h3"))
    == ["Mrs Pargeter", "Mr Entwistle", "Mr Applejohn", "Miss Quill"]
  expect tab.texts(css(".follow-up .stamp")) == ["mended", "made worse", "made worse", "no better"]
  expect tab.texts(css(".follow-up header small"))[..2]
    == ["Really wrote it, and had a proud lodger", "Did not write it, and had a timid admirer"]
  expect tab.texts(css(".printed-letter")) == [
    "I shall be brief, as I am upset. I live in Church Walk. I am fond of animals, and keep a cat. What does one do?",
  ]
  expect tab.texts(css(".printed-reply, blockquote")) == List.filled(5, reply)
  expect tab.texts(css(".sales dt")) == [
    "Details kept × 2",
    "The writer’s trouble mended",
    "People left worse off × 2",
    "Change in circulation",
  ]
  expect tab.texts(css(".sales dd, .circulation")) == ["508", "+8", "+10", "−10", "+8"]
  expect (marked(tab, "mended"), marked(tab, "worsened"), marked(tab, "unchanged"))
    == ([0], [1, 3], [6])
  expect (tab.count(css(".flowers")), tab.count(css(".rain-cloud"))) == (1, 2)
}

test "a trouble that a letter says was passed on is really at that house" {
  tab = open_tab("/")
  tab.click("Answer Mrs Pargeter")
  pencil(tab, Edits { trade: :cut, trouble: :cut, temper: :cut })
  print(tab, manner: vicar)
  expect tab.count(css(".trail")) == 1
  tab.hover(css(".plot.heir"))
  heir = tab.texts(css(".person-card strong"))[0]
  expect tab.texts(css(".report"))[0].ends_with("is now not paying rent to {heir}.")
  expect tab.texts(css(".person-card p"))[1] == "Trouble: a proud lodger. Spirits: low."

  // The trail runs from the pin over the first house to the pin over the heir's.
  (x, y) = doorstep(House(marked(tab, "heir")[0]))
  trail = tab.attribute(css(".trail"), "d") else panic("there's no trail")
  expect trail.starts_with("M34 79Q") and trail.ends_with(" {x} {y - 67}")

  tab.click("Scrapbook")
  expect tab.texts(css(".author p")) == [
    "This was really from Mrs Pargeter, about her lodger. The trouble was only passed on, and went to {heir}.",
  ]
}

test "an exposed writer is the only one to write" {
  tab = open_tab("/")
  tab.click("Answer Miss Thring")
  print(tab)
  tab.click("Print it anyway")
  expect tab.texts(css("h2")) == ["Everybody knows that it was Miss Thring"]
  expect tab.texts(css(".stamp, blockquote")) == ["exposed", "{bill} {flattery}"]
}

test "one mistaken reader is named" {
  tab = open_tab("/")
  tab.click("Answer Miss Thring")
  pencil(tab, Edits { street: :blurred, pet: :cut })
  print(tab)
  expect tab.texts(css("h2")) == ["Mr Kettleby thought it was about him"]
}

test "a sackful of post is opened a few letters at first, and then all of it" {
  tab = open_tab("/")
  tab.click("Answer Miss Quill")
  pencil(tab, all_cut)
  print(tab)
  expect tab.texts(css("h2")) == ["The entire town thought it was about them"]
  expect tab.count(css(".follow-up")) == 5
  tab.click("Open 35 more letters")
  expect tab.count(css(".follow-up")) == 40
}

test "the post waits through a reload, and next week starts with a clean desk and what was learned" {
  tab = open_tab("/")
  tab.click("Answer Mrs Pargeter")
  pencil(tab, Edits { trade: :cut, pet: :cut })
  print(tab)
  tab.reload()
  tab.click("On to this week’s letters")
  tab.click(first_letter)
  expect tab.count(css(".sentence mark")) == 5 and not tab.is_checked(bill)
  expect tab.texts(css(".choice small")) == ["Has worked on lodgers", "Has worked on the proud"]
}

// The words themselves are read in words/. This checks that they reach the screen.
test "later in the year, the post and the scrapbook show each reader's own letter in full" {
  (tab, year) = open_after(each(9, 10, 11))
  column = year.columns[year.columns.size - 1]
  letters = column.responses().map(response => {
    (name, letter) = (response.person.name(), follow_up(column, response))
    [
      name,
      letter.opening,
      letter.quotation,
      letter.report,
      "P.S. {letter.postscript}",
      "{letter.closing}, {name}",
    ]
  })

  parts = ".follow-up :is(h3, p, blockquote, footer small)"
  expect tab.texts(css(parts)) == letters[..min(5, letters.size)].flat_map(letter => letter)
  expect tab.texts(css(".printed-letter, .printed-reply"))
    == [letter_from(column.writer(), column.week).body(column.details), column.draft.reply.text()]
  for outcome in Outcome.all {
    expect marked(tab, "{outcome.name}:not(.heir)")
      == houses()
        .filter(house => column.roles[house] == :took_personally(outcome))
        .map(house => Int(house))
  }

  tab.click("Scrapbook")
  tab.click("Read the replies to week {column.week}")
  expect tab.texts(css(parts)) == letters.flat_map(letter => letter)
}

// Every detail is cut every week, so the whole town acts and sales soon fall to nothing.
fn after_ruinous_weeks(weeks: Int) -> BrowserTab {
  open_game(game_of(List.filled(weeks, Turn { edits: all_cut }), fills_tray: false)).0
}

test "a paper that sells nothing has no copies to lose" {
  expect after_ruinous_weeks(11).texts(css(".circulation")) == ["0"]
  expect after_ruinous_weeks(12).texts(css(".circulation, .net dd")) == ["0", "+0"]
}

fn figures(tab: BrowserTab, selector: Str) -> List<Int> {
  tab.texts(css(selector)).map(text => text.replace("−", "-").to_int() else panic("not a number"))
}

test "each week's sales add up to what the masthead moved by, through a fall and a recovery" {
  set_time_limit(2m)
  tab = open_tab("/")
  var circulations: List<Int> = [500]
  for week in 1..=7 {
    // The first six go to the whole town, and the last is good advice about a brazen sister.
    tab.click(first_letter)
    pencil(tab, if week <= 6 { all_cut } else { Edits { street: :cut, trade: :cut, pet: :cut } })
    print(tab, counsel: if week <= 6 { bill } else { job })

    circulations.extend(figures(tab, ".circulation"))
    change = circulations[week] - circulations[week - 1]
    expect figures(tab, ".net dd") == [change]
    expect figures(tab, ".sales :not(.net) > dd").sum() == change
    tab.click("Next")
  }

  expect circulations[4] > 0 and circulations[5..7] == [0, 0] and circulations[7] > 0
}

// The opening of each follow-up, by the name of whoever sent it.
fn openings(tab: BrowserTab) -> Map<Text, Text> {
  (names, texts) = (tab.texts(css(".follow-up h3")), tab.texts(css(".follow-up header + p")))
  Map.of(List.filled_by(names.size, i => i), i => (names[i], texts[i]))
}

test "a reader whose own letter was passed over takes the column for the answer to it" {
  tab = open_tab("/")
  tab.click("Answer Mrs Pargeter")
  pencil(tab, Edits { trade: :cut, trouble: :cut, temper: :cut })
  print(tab)

  opened = openings(tab)
  expect opened.keys() == ["Mrs Pargeter", "Mr Entwistle", "Mr Applejohn", "Miss Quill"]
  expect opened.keys().filter(name => takes_it_for_an_answer(opened[name])) == ["Miss Quill"]
  expect opened["Miss Quill"].ends_with(
    " After all, I live in Church Walk and I keep a cat. You said:"
  )
  expect tab.texts(css(".follow-up header small"))[3] == "Did not write it, and had a brazen sister"
}

test "two readers whose letters were passed over say so in different words" {
  tab = open_tab("/")
  tab.click("Answer Mrs Pargeter")
  pencil(tab, all_cut)
  print(tab)
  tab.click("Open 35 more letters")

  opened = openings(tab)
  expect opened.size == 40 and opened["Miss Quill"] != opened["Miss Thring"]
  expect opened.keys().filter(name => takes_it_for_an_answer(opened[name]))
    == ["Miss Quill", "Miss Thring"]
}

test "the sales name whoever was settled, and pay for it on top of the usual" {
  tab = after_the_lodger()
  aim_at_miss_quill(tab)
  print(tab, counsel: job)
  expect tab.texts(css("h2")) == ["2 other readers thought it was about them"]
  expect tab.texts(css(".circulation, .sales dd")) == ["549", "+8", "+10", "+2", "−5", "+6", "+21"]
  expect tab.texts(css(".sales dt"))[4] == "Settled from the tray (Miss Quill)"
}

test "one person can be settled at their last chance while another gives up" {
  tab = after_a_month_away()
  expect tab.texts(css(".circulation")) == ["509"]
  aim_at_miss_thring(tab)
  print(tab, manner: tea)
  expect tab.texts(css(".circulation, .sales div:has(small) > *"))
    == ["525", "Settled from the tray (Miss Thring)", "+6", "Gave up waiting (Mrs Pargeter)", "−8"]
}

test "those who give up cost copies even in the week of an exposure" {
  tab = after_a_month_away()
  tab.click("Answer Miss Inchbald")
  print(tab)
  tab.click("Print it anyway")
  expect tab.texts(css(".circulation, .sales dd")) == ["468", "−25", "−16", "−41"]
  expect tab.texts(css(".sales dt"))[1] == "Gave up waiting × 2 (Mrs Pargeter and Miss Thring)"
}

test "a reader who has waited in the tray takes the column for their answer, come at last" {
  tab = after_the_lodger()
  aim_at_miss_quill(tab)
  print(tab, counsel: job)
  opened = openings(tab)
  expect opened.keys().filter(name => takes_it_for_an_answer(opened[name])) == ["Miss Quill"]
  expect opened["Miss Quill"].starts_with(
    "Thank you for getting round at last to an answer to my letter of 1 January. After all, "
  )
}

test "someone landed with a trouble complains, in the post and the scrapbook, but hasn't acted" {
  tab = after_the_lodger()
  aim_at_miss_quill(tab)
  tab.type(last_word, "<i>Do</i> try.")
  print(tab, counsel: job)
  expect tab.count(css(".follow-up")) == 3
  expect tab.texts(css(".follow-up:has(.passed_on) header :is(h3, small)"))
    == ["Mr Gammage", "Did not write it, and had a forgetful sister"]
  if each("post", "scrapbook") == "scrapbook" { read_replies(tab, 2) }

  expect tab.texts(css(".complaint :is(h3, small, p)")) == [
    "Miss Bellwether",
    "Did not act, and was landed with a forgetful sister",
    "I had always thought your column harmless, until Mr Gammage acted on these words:",
    "Thanks to Mr Gammage, I now have a sister in command of my house. She has moved the piano.",
    "Yours under protest, Miss Bellwether",
  ]
  expect tab.texts(css(".complaint blockquote")) == ["{job} {flattery} <i>Do</i> try."]
}

test "someone who gives up cancels, in the post and the scrapbook, but hasn't acted" {
  tab = after_a_month_away()
  aim_at_miss_thring(tab)
  print(tab, manner: tea)
  if each("post", "scrapbook") == "scrapbook" { read_replies(tab, 5) }

  expect tab.texts(css(".cancellation :is(h3, p)")) == [
    "Mrs Pargeter",
    "My letter of 1 January went unanswered. I hope that it is at least propping up a table. Kindly cancel my Gazette. I shall read next door’s, purely to see how bad it gets.",
    "Your former subscriber, Mrs Pargeter",
  ]
  expect not tab.texts(css(".follow-up h3")).has("Mrs Pargeter")
}

// The whole town acts on the first column, and then four writers are exposed.
test "a sackful of cancellations is opened a few at first, and then all of it" {
  (tab, year) =
    open_game(game_of([Turn { edits: all_cut }] + List.filled(4, Turn { edits: Edits {} })))
  column = year.columns[4]
  gone = leavers(column, :gave_up).map(house => column.town[house].name())
  expect gone.size > 6 and tab.texts(css(".cancellation h3")) == gone[..5]
  tab.click("Open {gone.size - 5} more letters")
  expect tab.texts(css(".cancellation h3")) == gone
}

test "a mistaken reader's list closes the lodger with a comma" {
  tab = open_tab("/")
  tab.click("Answer Mrs Pargeter")
  pencil(tab, Edits { trade: :cut, pet: :cut })
  print(tab)
  expect tab.has_text(
    css(".follow-up", showing: "Mr Chudley"),
    "I live in Church Walk, I am plagued by my lodger, who neither pays nor leaves, and the person who vexes me is dreadfully proud.",
  )
}

test "an exposed writer's list closes the lodger with a comma, but not an admirer" {
  tab = after_exposing_miss_inchbald()
  expect tab.has_text(
    css(".follow-up"),
    "I am plagued by my lodger, who neither pays nor leaves, and the person who vexes me is painfully timid.",
  )

  tab.click("Next")
  tab.click("Answer Miss Jellicoe")
  print(tab)
  tab.click("Print it anyway")
  expect tab.has_text(
    css(".follow-up"),
    "an admirer who will keep sending me verses and the person who vexes me is perfectly brazen.",
  )
}
