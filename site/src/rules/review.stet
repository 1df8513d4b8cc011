// Looking back over the columns so far.
import ./column { Column }
import ./town { House, houses }
import ./tray { Leaving, leavers, leaving }

// Someone who acted on several columns is counted once for each.
pub data Totals { mistaken: Int, mended: Int, harmed: Int, exposed: Int }

pub fn totals_of(columns: [Column]) -> Totals {
  Totals {
    mistaken: columns.sum(column => column.mistaken_readers().size),
    mended: columns.sum(
      column => column.responses().count(response => response.outcome == :mended)
    ),
    harmed: columns.sum(column => column.harmed_count()),
    exposed: columns.count(column => column.is_writer_exposed()),
  }
}

// Someone who left the tray this way twice is counted twice.
pub fn total_leavers(columns: [Column], how: Leaving) -> Int {
  columns.sum(column => leavers(column, how).size)
}

// The columns that this person wrote, acted on, was landed with a trouble by or gave up after.
pub fn columns_touching(columns: [Column], house: House) -> List<Column> {
  columns.filter(column => column.roles[house] != :bystander or leaving(column, house) == :gave_up)
}

pub data Winner { house: House, times: Int }

// Whoever most often acted on a column that wasn't about them. A tie goes to the first house.
pub fn most_suggestible(columns: [Column]) -> Winner? {
  most_often(columns.flat_map(column => column.mistaken_readers().map(reader => reader.house)))
}

// Whoever was most often left worse off.
pub fn most_put_upon(columns: [Column]) -> Winner? {
  most_often(columns.flat_map(column => houses().filter(house => column.roles[house].is_harmed())))
}

fn most_often(mentions: [House]) -> Winner? {
  tallies = houses().map(house => Winner { house, times: mentions.count(other => other == house) })
  tallies.filter(tally => tally.times > 0).min_by(tally => (-tally.times, tally.house))
}

// The column that the most people took for their own. A tie goes to the earliest.
pub fn most_followed(columns: [Column]) -> Column? {
  columns
    .filter(column => not column.is_writer_exposed())
    .min_by(column => (-column.mistaken_readers().size, column.week))
}

// How often this person has acted on a column that wasn't about them.
pub fn times_mistaken(columns: [Column], house: House) -> Int {
  columns.count(
    column => house != column.draft.writer and column.roles[house] is :took_personally(_)
  )
}
