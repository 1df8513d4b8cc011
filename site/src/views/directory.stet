// Everyone in town, and what Aunt Prudence knows of them.
import fields
import extra/data_table { DataTable }
import ../rules/column { Column }
import ../rules/review { times_mistaken }
import ../rules/town { Person, Town, houses }

// A row holds only what may be shown, so a search or a sort can't give away a secret.
data Entry {
  name: Text,
  street: Text,
  trade: Text,
  pet: Text,
  trouble: Text,
  temper: Text,
  mistakes: Int,
}

Entry is fields.Fields

fn entry_for(person: Person, mistakes: Int) -> Entry {
  situation = person.situation
  Entry {
    name: person.name(),
    street: situation.street.label,
    trade: situation.trade.name,
    pet: situation.pet.name,
    trouble: if person.is_trouble_known { situation.trouble.label } else { "not confided" },
    temper: if person.is_trouble_known { situation.temper.name } else { "not confided" },
    mistakes,
  }
}

pub view Directory(town: Town, columns: [Column]) {
  live headings = [
    data_table.column("name", "Name"),
    data_table.column("street", "Street", filter: true),
    data_table.column("trade", "Trade", filter: true),
    data_table.column("pet", "Pet", filter: true),
    data_table.column("trouble", "Trouble", filter: true),
    data_table.column("temper", "Its temper", filter: true),
    data_table.column("mistakes", "Times mistaken", numeric: true),
  ]
  live entries = houses().map(house => entry_for(town[house], times_mistaken(columns, house)))
  live table = data_table.table(@entries, entry => entry.name, @headings, is_paged: false)

  <DataTable table={@table} label="Townspeople"/>
}
