import test_tabs { BrowserTab, css, open_tab, role }
import ../rules/details { Edits }
import ../rules/pending { pending_in }
import ../rules/samples { all_cut }
import ../rules/saved_years { a_year_away, four_weeks_away }
import ./playing {
  advise, after_a_month_away, after_the_lodger, aim_at_miss_quill, aim_at_miss_thring,
  begin_new_year, begun, bill, cake, first_letter, job, marked, pencil, print, seaside, tea,
  tray_shown,
}
import ./saves { Turn, game_of, open_after, open_game, open_saved }

with test_tabs

fn row_of(tab: BrowserTab, name: Str) -> List<Text> {
  tray_shown(tab).filter(row => row.starts_with("{name},"))
}

test "the tray is empty at first" {
  tab = open_tab("/")
  expect tab.texts(css("#tray p")) == ["Nobody is waiting."] and tab.count(css(".to-tray")) == 0
}

test "those who were passed over wait, and are at hand while choosing and while marking" {
  tab = after_the_lodger()
  expect tab.texts(css(".circulation, .to-tray")) == ["528", "2 waiting in the pending tray, below"]
  if each("choosing", "marking") == "marking" { tab.click("Answer Mrs Blenkin") }
  expect tab.texts(css("#tray td")) == [
    "Miss Quill 7 Church Walk, a joiner who keeps a cat",
    "a brazen sister",
    "passed over on 1 January",
    "4 left",
    "Miss Thring 6 Pudding Row, a potter who keeps hens",
    "a timid ladder-borrower",
    "passed over on 1 January",
    "4 left",
  ]
}

test "someone who is settled leaves, and those with the fewest columns left come first" {
  tab = after_the_lodger()
  aim_at_miss_quill(tab)
  print(tab, counsel: job)
  tab.click("Next")
  if each("at once", "after a reload") == "after a reload" { tab.reload() }
  expect tab.texts(css(".circulation")) == ["549"]
  expect tray_shown(tab) == [
    "Miss Thring, passed over on 1 January, 3 left",
    "Dr Crumb, passed over on 8 January, 4 left",
    "Mr Mudge, passed over on 8 January, 4 left",
    "Miss Bellwether, landed with Mr Gammage’s sister on 8 January, 4 left",
  ]
}

test "someone who is mended in the week that they're passed over never joins" {
  tab = open_tab("/")
  tab.click("Answer Mrs Pargeter")
  pencil(tab, Edits { trade: :cut, trouble: :cut, temper: :cut })
  print(tab, counsel: seaside)
  expect tab.texts(css(".circulation")) == ["500"] and tab.count(css(".sales small")) == 0
  tab.click("Next")
  expect tray_shown(tab) == [
    "Miss Thring, passed over on 1 January, 4 left",
    "Mr Applejohn, made worse on 1 January, 4 left",
    "Dr Tuppen, landed with Mr Entwistle’s admirer on 1 January, 4 left",
  ]
}

test "Cyril's columns fill the tray, and someone with two grievances is there for the later" {
  tab = after_a_month_away()
  expect tab.texts(css("#tray p")) == ["14 waiting, most urgent first"]
    and tray_shown(tab).size == 14
  expect tray_shown(tab).filter(row => row.ends_with("1 left")) == tray_shown(tab)[..2]
  expect tray_shown(tab)[..2] == [
    "Mrs Pargeter, passed over on 1 January, 1 left",
    "Miss Thring, passed over on 1 January, 1 left",
  ]
  expect row_of(tab, "Dr Varley")
    == ["Dr Varley, landed with Mr Rumbold’s lodger on 15 January, 3 left"]
}

test "someone who is made worse at their last chance starts to wait afresh" {
  tab = after_a_month_away()
  aim_at_miss_thring(tab)
  print(tab, counsel: cake)
  expect tab.texts(css(".circulation, .sales small")) == ["487", "(Mrs Pargeter)"]
  tab.click("Next")
  expect row_of(tab, "Miss Thring") == ["Miss Thring, made worse on 29 January, 4 left"]
  expect row_of(tab, "Mrs Pargeter").is_empty()
}

test "someone who passes their trouble on leaves unsettled, and its heir joins" {
  tab = after_a_month_away()
  aim_at_miss_thring(tab)
  print(tab)
  expect tab.texts(css(".circulation, .sales small")) == ["487", "(Mrs Pargeter)"]
  tab.click("Next")
  expect row_of(tab, "Miss Thring").is_empty()
  expect row_of(tab, "Mr Gammage")
    == ["Mr Gammage, landed with Miss Thring’s ladder-borrower on 29 January, 4 left"]
}

test "an exposed writer doesn't join" {
  tab = after_a_month_away()
  tab.click("Answer Miss Inchbald")
  print(tab)
  tab.click("Print it anyway")
  tab.click("Next")
  expect row_of(tab, "Miss Inchbald").is_empty() and row_of(tab, "Miss Lovibond").size == 1
}

test "a new year has an empty tray" {
  tab = after_a_month_away()
  begin_new_year(tab)
  expect tab.texts(css("#tray p")) == ["Nobody is waiting."]
}

test "a save from before the tray opens as it was, and fills the tray from its next column" {
  tab = open_saved(four_weeks_away)
  expect tab.texts(css(".circulation, #tray p")) == ["509", "Nobody is waiting."]
  expect tab.count(role(:alert)) == 0 and begun(tab) == ["Miss Inchbald"]
  aim_at_miss_thring(tab)
  print(tab, manner: tea)
  expect tab.texts(css(".circulation")) == ["527"] and tab.count(css(".sales small")) == 0
  tab.click("Next")
  if each("at once", "after a reload") == "after a reload" { tab.reload() }
  expect tray_shown(tab) == [
    "Dr Fothergill, passed over on 29 January, 4 left",
    "Miss Lovibond, passed over on 29 January, 4 left",
  ]
}

test "a finished year from before the tray ends as it did" {
  tab = open_saved(a_year_away)
  expect tab.texts(css(".week, .circulation, [role=alert]")) == ["Year’s end", "562"]
}

test "later in the year, the tray gives each person's present trouble, which was confided" {
  (tab, year) = open_after(each(9, 30))
  tab.click("Next")
  rows = pending_in(year)
  expect rows.size > 5 and rows.all(row => year.town[row.house].is_trouble_known)
  expect tab.texts(css("#tray td:nth-child(-n + 2)")) == rows.flat_map(row => {
    (name, facts) = (year.town[row.house].name(), year.town[row.house].situation)
    [
      "{name} {row.house % 10 + 1} {facts.street.label}, a {facts.trade.name} who keeps {facts.pet.label}",
      "a {facts.temper.name} {facts.trouble.label}",
    ]
  })
}

// The whole town is given bad advice two weeks running, which leaves over thirty waiting.
fn with_a_full_tray() -> BrowserTab {
  (tab, _) = open_game(game_of([
    Turn { edits: all_cut, counsel: :cake, manner: :tea },
    Turn { edits: all_cut, counsel: :cake, manner: :flattery },
  ]))
  tab.click("Next")
  tab
}

test "a tray of thirty comes after the letter on a phone, and takes less than a screen" {
  set_time_limit(2m)
  tab = with_a_full_tray()
  tab.resize(340, 700)
  if each("choosing", "marking") == "marking" { tab.click(first_letter) }
  expect tray_shown(tab).size >= 30 and not tab.overflows_horizontally(css("html"))
  expect not tab.overflows_horizontally(css(".slips"))
  (letter, tray) =
    (tab.bounding_box(css(".waiting:last-of-type, .signature")), tab.bounding_box(css("#tray")))
  expect letter.y < tray.y and tray.height < 420
}

test "the map marks the houses of just those who are waiting" {
  expect open_tab("/", browser: "other").count(css(".plot .envelope")) == 0
  tab = after_the_lodger()
  if each("choosing", "marking") == "marking" { tab.click("Answer Mrs Blenkin") }
  expect marked(tab, "pending:has(.envelope)") == [6, 35] and tab.count(css(".plot .envelope")) == 2
}

test "the page names whom the draft would reach as the pencil moves, whatever the advice" {
  tab = after_the_lodger()
  tab.click("Answer Mrs Blenkin")
  expect tab.texts(css(".reach")) == ["This reaches nobody else in the tray."]
  pencil(tab, Edits { street: :cut, pet: :cut, temper: :cut })
  expect tab.texts(css(".reach")) == ["In the tray, this reaches Miss Quill."]

  foreseen = tab.texts(css(".reach, .outlook, #tray"))
  advise(tab, counsel: each(job, bill))
  expect tab.texts(css(".reach, .outlook, #tray")) == foreseen
  pencil(tab, Edits { trade: :cut, trouble: :cut })
  expect tab.texts(css(".reach")) == ["In the tray, this reaches Miss Quill and Miss Thring."]
}

test "it names all of a full tray, but not a writer who is in it" {
  set_time_limit(2m)
  tab = with_a_full_tray()
  waiting = tab.texts(css("#tray td:first-child b"))
  writer = tab.texts(css(".waiting strong")).first_where(name => waiting.has(name))
    else panic("no writer is waiting")
  tab.click("Answer {writer}")
  pencil(tab, all_cut)
  expect tab.texts(css(".reach b"))[0].replace(" and ", ", ")
    == waiting.filter(name => name != writer).join(", ")
}

test "no part of a row is out of sight, at any width" {
  set_time_limit(2m)
  tab = with_a_full_tray()
  for width in [480, 600, 660, 800, 900, 1000, 1280] {
    tab.resize(width, 800)
    expect not tab.overflows_horizontally(css(".slips"))
  }
}
