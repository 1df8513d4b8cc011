// A column's results in a line.
import ../rules/column { Column }
import ../rules/town { town_size }

pub fn headline(column: Column) -> Text {
  readers = column.mistaken_readers()
  match readers {
    [] => "Everybody knows that it was {column.writer().name()}"
    [reader] => "{reader.person.name()} thought it was about {if reader.person.is_man() { "him" } else { "her" }}"
    _ if readers.size == town_size - 1 => "The entire town thought it was about them"
    else => "{readers.size} other readers thought it was about them"
  }
}
