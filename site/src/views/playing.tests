// How the page tests play. A move of one click is a plain `tab.click`, and each longer one is a
// function here.
import test_tabs { BrowserTab, css, open_tab }
import ../rules/advice { Counsel, Manner }
import ../rules/details { Edits }

// The counsels and the manners. They're written out, so that a slip in the game's own words shows.
pub const bill = "Present them with a bill."
pub const locks = "Change the locks."
pub const cake = "Bake them a cake."
pub const job = "Find them something useful to do."
pub const seaside = "Go to the seaside until Thursday."
pub const mimicry = "Do just as they do, only more so."
pub const tea = "If they ask why, tell them gently, over tea."
pub const flattery = "If they ask why, flatter them shamelessly."
pub const vicar = "If they ask why, send for the vicar."

// The box for a last word, and the buttons that answer the postbag's top and bottom letters.
pub const last_word = "A last word of your own"
pub const first_letter = css(".waiting:first-of-type button")
pub const last_letter = css(".waiting:last-of-type button")

// Makes these blurs and cuts on the letter on the desk, and leaves its other details as they are.
pub fn pencil(tab: BrowserTab, edits: Edits) {
  for (treatment, detail) in [
    (edits.street, "street"),
    (edits.trade, "trade"),
    (edits.pet, "pet"),
    (edits.trouble, "trouble"),
    (edits.temper, "temper"),
  ] {
    match treatment {
      :kept => {}
      :blurred => tab.click("Blur the {detail}")
      :cut => tab.click("Cut the {detail}")
    }
  }
}

pub fn advise(tab: BrowserTab, counsel: Str = bill, manner: Str = flattery) {
  tab.click(counsel)
  tab.click(manner)
}

pub fn print(tab: BrowserTab, counsel: Str = bill, manner: Str = flattery) {
  advise(tab, counsel: counsel, manner: manner)
  tab.click("Send to press")
}

pub fn take_holiday(tab: BrowserTab, length: Str) {
  tab.click(length)
  tab.click("Go on holiday")
}

pub fn begin_new_year(tab: BrowserTab) {
  tab.click("Scrapbook")
  tab.click("Begin a new year")
  tab.click("Throw it out")
}

pub fn read_replies(tab: BrowserTab, week: Int) {
  tab.click("Scrapbook")
  tab.click("Read the replies to week {week}")
}

// The houses that have this mark on the map, in order.
pub fn marked(tab: BrowserTab, mark: Str) -> List<Int> {
  List
    .filled_by(40, house => Int(house))
    .filter(house => tab.count(css("#house-{house}.{mark}")) == 1)
}

// The letter on the desk: its five marks, then the advice that's chosen, and then the last word.
pub fn work_shown(tab: BrowserTab) -> List<Text> {
  marks = tab.texts(css(".marks [aria-pressed=true]")).join(" ")
  advice = Counsel.all.map(counsel => Text(counsel.sentence))
    + Manner.all.map(manner => Text(manner.sentence))
  [marks] + advice.filter(sentence => tab.is_checked(sentence)) + [tab.value(last_word)]
}

pub const no_work: List<Text> = ["Keep Keep Keep Keep Keep", ""]

// The writers whose letters the postbag shows as begun.
pub fn begun(tab: BrowserTab) -> List<Text> { tab.texts(css(".waiting:has(.begun) strong")) }

// The kind of each letter that's open, in order.
pub fn kinds_shown(tab: BrowserTab) -> List<Text> {
  List.filled_by(tab.count(css(".stamp")), i => {
    letter = "article:nth-of-type({i + 1}):has(.stamp)"
    ["follow-up", "complaint", "cancellation"]
      .filter(kind => tab.count(css("{letter}.{kind}")) == 1)
      .join(" ")
  })
}

// Each row of the tray, as its name, its reason and the columns left.
pub fn tray_shown(tab: BrowserTab) -> List<Text> {
  tab.texts(css("#tray td b, #tray td:nth-child(3)")).chunks(3).map(row => row.join(", "))
}

// Week 2 of the first town, with Miss Thring and Miss Quill passed over.
pub fn after_the_lodger() -> BrowserTab {
  tab = open_tab("/")
  tab.click("Answer Mrs Pargeter")
  pencil(tab, Edits { trade: :cut, pet: :cut })
  print(tab)
  tab.click("Next")
  tab
}

// In that week, this letter reaches Miss Quill.
pub fn aim_at_miss_quill(tab: BrowserTab) {
  tab.click("Answer Mrs Blenkin")
  pencil(tab, Edits { street: :cut, pet: :cut, temper: :cut })
}

// The first town's postbag, after this many holidays of four weeks.
pub fn after_months_away(months: Int) -> BrowserTab {
  tab = open_tab("/")
  for _ in 0..months {
    take_holiday(tab, "For 4 weeks")
    tab.click("Next")
  }

  tab
}

// Week 5 of the first town, which is the last chance for Mrs Pargeter and Miss Thring.
pub fn after_a_month_away() -> BrowserTab { after_months_away(1) }

// In that week, this letter reaches Miss Thring.
pub fn aim_at_miss_thring(tab: BrowserTab) {
  tab.click("Answer Miss Inchbald")
  pencil(tab, Edits { street: :cut, trade: :cut, pet: :blurred, trouble: :cut })
}

// The morning after, in that week, Miss Inchbald's letter is printed whole and exposes her.
pub fn after_exposing_miss_inchbald() -> BrowserTab {
  tab = after_a_month_away()
  tab.click("Answer Miss Inchbald")
  print(tab, manner: tea)
  tab.click("Print it anyway")
  tab
}

// The last morning's post, once Cyril has written the whole of the first town's year.
pub fn after_cyrils_year() -> BrowserTab {
  tab = open_tab("/")
  take_holiday(tab, "For the rest of the year")
  tab
}
