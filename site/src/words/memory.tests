// Reads a year's post in order, as someone would who kept every letter. As in remarks.tests, the
// cues were judged by hand.
import ../rules/column { Column }
import ../rules/samples { quiet_and_busy_years }
import ../rules/saved_years { office_boy, one_exposure, reopened, two_troubles }
import ../rules/town { House }
import ../rules/tray { leavers }
import ../rules/year { Year }
import ./cancellation { cancellation }
import ./complaint { complaint }
import ./follow_up { follow_up }
import ./letter { letter_from }
import ./phrases { mentions }

// Each of these says, or takes for granted, that its sender has never written to Aunt Prudence.
const stranger_cues: List<Str> = [
  "never asked", "not remember writing", "meaning to write", "written in my sleep", "on my behalf",
  "How did you know", "who told you", "nobody had noticed", "never thought that I should write",
  "purely out of interest",
]

const unharmed_cues: List<Str> = ["harmless"]

data Post { sender: House, words: Text }

fn asking(column: Column) -> List<Post> {
  ([column.draft.writer] + column.passed_over).map(sender => {
    letter = letter_from(column.town[sender], column.week)
    Post { sender, words: "{letter.body([])} {letter.postscript}" }
  })
}

fn replying(column: Column) -> List<Post> {
  follow_ups = column.responses().map(response => {
    letter = follow_up(column, response)
    words = "{letter.opening} {letter.report} {letter.closing} {letter.postscript}"
    Post { sender: response.house, words }
  })

  complaints = column.heirs().map(heir => {
    letter = complaint(column, heir)
    Post { sender: heir.house, words: "{letter.opening} {letter.report} {letter.closing}" }
  })

  cancellations = leavers(column, :gave_up).map(sender => {
    letter = cancellation(column, sender)
    Post { sender, words: "{letter.reason} {letter.notice} {letter.closing}" }
  })

  follow_ups + complaints + cancellations
}

fn expect_nothing_forgotten(year: Year) {
  var senders = Set<House>(), sufferers = Set<House>()
  for column in year.columns {
    for post in asking(column) + replying(column) {
      if senders.has(post.sender) {
        expect stranger_cues.filter(cue => post.words.contains(cue)) == []
      }

      if sufferers.has(post.sender) { expect not mentions(post.words, unharmed_cues) }
      senders.add(post.sender)
    }

    for house, role in column.roles {
      if role is :took_personally(:worsened | :exposed) | :inherited(_) {
        sufferers.add(House(house))
      }
    }
  }
}

test "no letter of any kind denies that its sender has written, or has been harmed" (seed: Int) {
  for year in quiet_and_busy_years(seed) { expect_nothing_forgotten(year) }
}

test "none does in a year that was saved before there was a tray" {
  expect_nothing_forgotten(reopened(each(one_exposure, office_boy, two_troubles)))
}

test "each of those things is still said by someone of whom it's true" {
  said = List
    .filled_by(10, seed => Int(seed))
    .flat_map(seed => quiet_and_busy_years(seed))
    .flat_map(year => year.columns[..6].flat_map(column => asking(column) + replying(column)))
  for cue in stranger_cues + unharmed_cues { expect said.any(post => post.words.contains(cue)) }
}
