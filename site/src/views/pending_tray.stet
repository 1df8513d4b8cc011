// Who is waiting for an answer. The rows scroll, so a full tray is no taller than a few people.
import fields
import extra/data_table
import ../office
import ../rules/pending { Pending }
import ../rules/town { Town, town_size }
import ../words/about
import ../words/calendar { date_of }

data Slip { name: Text, facts: Text, trouble: Text, why: Text, since: Text, columns_left: Int }

Slip is fields.Fields

fn slip_for(pending: Pending, town: Town) -> Slip {
  person = pending.person
  Slip {
    name: person.name(),
    facts: "{about.address(person, pending.house)}, {about.trade_and_pet(person.situation)}",
    trouble: about.known_trouble(person),
    why: about.grievance(pending.wait.grievance, town, pending.house),
    since: date_of(pending.wait.since),
    columns_left: pending.columns_left,
  }
}

pub view PendingTray() {
  live slips = office.pending.map(pending => slip_for(pending, office.year.town))

  <section id="tray" class="sheet tray">
    <header>
      <h2>"The pending tray"</h2>
      <p>
        if @slips.is_empty() {
          "Nobody is waiting."
        } else {
          "{@slips.size} waiting, most urgent first"
        }
      </p>
    </header>
    if not @slips.is_empty() { <Slips slips={@slips}/> }
  </section>
}

view Slips(slips: List<Slip>) {
  live headings = [
    data_table.column("name", "Who", sortable: false, cell_class: "wrap"),
    data_table.column("trouble", "Trouble", sortable: false, cell_class: "wrap"),
    data_table.column("why", "Why", sortable: false, cell_class: "wrap"),
    data_table.column("columns_left", "Columns", sortable: false, cell_class: "card-top"),
  ]
  live one_page = data_table.Query { page_size: town_size }
  live table = data_table.table(slips, slip => slip.name, @headings, @one_page)

  <data_table.Table table={@table} label="Those who are waiting" class="slips">
    view cell(slip, field) {
      match field {
        "name" => <span class="lines"><b>{slip.name}</b>" "<small>{slip.facts}</small></span>
        "trouble" => "{slip.trouble}"
        "why" => <span class="lines">"{slip.why} "<small>"on {slip.since}"</small></span>
        else => <b class.last={slip.columns_left == 1}>"{slip.columns_left} left"</b>
      }
    }
  </data_table.Table>
}
