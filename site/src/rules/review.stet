// Looking back over the columns so far.
import ./column { Column }
import ./town { House }

// Someone who acted on several columns is counted once for each.
pub data Totals { mistaken: Int, mended: Int, harmed: Int, exposed: Int }

pub fn totals_of(columns: [Column]) -> Totals {
  Totals {
    mistaken: columns.sum(column => column.mistaken_readers().size),
    mended: columns.sum(
      column => column.responses().count(response => response.outcome == :mended)
    ),
    harmed: columns.sum(column => column.harmed_count()),
    exposed: columns.count(column => column.is_writer_exposed()),
  }
}

// The columns that this person wrote, acted on or was landed with a trouble by.
pub fn columns_touching(columns: [Column], house: House) -> List<Column> {
  columns.filter(column => column.roles[house] != :bystander)
}
