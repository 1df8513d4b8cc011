// How each column moves the Gazette's circulation, which is the player's score.
import ./column { Column }
import ./details { Edits, Topic, Treatment }
import ./tray { Leaving, leavers }

pub const opening_circulation = 500

pub table Reason | label: Str                    | copies: Int {
  kept           | "Details kept"                | 4
  blurred        | "Details blurred"             | 2
  writer_helped  | "The writer’s trouble mended" | 10
  reader_helped  | "Others mended by accident"   | 2
  harmed         | "People left worse off"       | -5
  exposure       | "The writer exposed"          | -25
  settled        | "Settled from the tray"       | 6
  gave_up        | "Gave up waiting"             | -8
}

// An entry that counts people who left the tray says how they left it.
pub data Entry { key reason: Reason, count: Int, leaving: Leaving? = none }

pub fn Entry.copies(self) -> Int { @count * @reason.copies }

fn count_marks(edits: Edits, treatment: Treatment) -> Int {
  Topic.all.count(topic => edits.of(topic) == treatment)
}

// What the details left in a letter will earn, so long as they don't expose its writer.
pub fn worth_of_details(edits: Edits) -> Int {
  count_marks(edits, :kept) * Reason.kept.copies
    + count_marks(edits, :blurred) * Reason.blurred.copies
}

pub fn entries(column: Column) -> List<Entry> {
  all = usual_entries(column) + [
    Entry { reason: :settled, count: leavers(column, :settled).size, leaving: :settled },
    Entry { reason: :gave_up, count: leavers(column, :gave_up).size, leaving: :gave_up },
  ]
  all.filter(entry => entry.count > 0)
}

// What the column would earn if nobody were waiting.
fn usual_entries(column: Column) -> List<Entry> {
  if column.is_writer_exposed() { return [Entry { reason: :exposure, count: 1 }] }

  is_writer_helped = column.writers_response().outcome == :mended
  [
    Entry { reason: :kept, count: count_marks(column.draft.edits, :kept) },
    Entry { reason: :blurred, count: count_marks(column.draft.edits, :blurred) },
    Entry { reason: :writer_helped, count: if is_writer_helped { 1 } else { 0 } },
    Entry {
      reason: :reader_helped,
      count: column.mistaken_readers().count(reader => reader.outcome == :mended),
    },
    Entry { reason: :harmed, count: column.harmed_count() },
  ]
}

pub fn net_copies(column: Column) -> Int {
  // Betraying a writer never pays, however juicy the details were.
  claim if column.is_writer_exposed() { result < 0 }

  // The tray's prices come on top of the usual, even in the week of an exposure.
  claim result
    == usual_entries(column).sum(entry => entry.copies())
      + 6 * leavers(column, :settled).size
      - 8 * leavers(column, :gave_up).size

  entries(column).sum(entry => entry.copies())
}

// The circulation at the start of the year, and then after each column.
pub fn circulations(columns: [Column]) -> List<Int> {
  claim result.size == columns.size + 1 and result.all(copies => copies >= 0)

  var figures: List<Int> = [opening_circulation]
  for column in columns {
    figures.push(max(0, figures[figures.size - 1] + net_copies(column)))
  }

  figures
}

pub fn circulation(columns: [Column]) -> Int { circulations(columns)[columns.size] }

// This is the column's score, unless that would take away more copies than were being sold.
pub fn change_in_circulation(columns: [Column], week: Int) -> Int {
  require 1 <= week <= columns.size

  figures = circulations(columns)
  figures[week] - figures[week - 1]
}
