// The tray as the desk lists it this week. tray.stet has the rules by which it changes.
import ./details { Detail, all_fit }
import ./forecast { forecast }
import ./town { House, Person, houses }
import ./tray { Wait }
import ./year { Year }

// Someone in the tray, as they are this week.
pub data Pending { key house: House, person: Person, wait: Wait, columns_left: Int }

// Those with the fewest columns left come first, and among them those who were passed over.
pub fn pending_in(year: Year) -> List<Pending> {
  claim every house: House {
    result.any(row => row.house == house) == (year.tray[house] is not none)
  }

  claim every row in result {
    row.person == year.town[row.house]
      and row.person.is_trouble_known
      and year.tray[row.house] == row.wait
      and row.columns_left == 4 - (year.columns.size - row.wait.since)
  }

  claim every later in 0..result.size {
    every earlier in 0..later {
      result[earlier].house != result[later].house
        and result[earlier].columns_left <= result[later].columns_left
    }
  }

  houses()
    .filter_map(house => {
      wait = try year.tray[house]
      Pending {
        house,
        person: year.town[house],
        wait,
        columns_left: wait.columns_left(year.week()),
      }
    })
    .sorted_by(pending => (pending.columns_left, pending.wait.grievance != :passed_over))
}

// The others in the tray whom a letter with these details would reach, in the tray's order.
pub fn reached_in_tray(year: Year, writer: House, details: [Detail]) -> List<House> {
  claim every house: House {
    result.has(house)
      == (year.tray[house] is not none
        and house != writer
        and all_fit(details, year.town[house].situation))
  }

  sure = forecast(year.town, writer, details).sure
  pending_in(year).map(pending => pending.house).filter(house => sure.has(house))
}
