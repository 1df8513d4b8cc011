// What each person has had to do with the column this year, which their letters mustn't deny. It's
// worked out from the columns' roles, and has no say in them.
import ./column { Column }
import ./town { House }
import ./tray { Wait }
import ./year { Year }

pub data Past {
  // Whether they've sent any letter: one for the postbag, a follow-up or a complaint.
  has_written: Bool = false,
  // Whether a column has made them worse, exposed them or landed them with a trouble.
  has_suffered: Bool = false,
  // The week of the latest column that they acted on.
  last_acted: Int? = none,
}

// A column's town has each person's past as it was that morning. This adds the column itself.
pub fn past_after(column: Column, house: House) -> Past {
  (before, role) = (column.town[house].past, column.roles[house])
  Past {
    has_written: before.has_written or role != :bystander or column.passed_over.has(house),
    has_suffered: before.has_suffered or role.is_harmed() or role == :took_personally(:exposed),
    last_acted: if role is :took_personally(_) { some(column.week) } else { before.last_acted },
  }
}

// The column that passed someone over can be their answer, but the one that harmed them is what
// they're waiting to have put right.
pub fn Past.has_had_advice(self, wait: Wait) -> Bool {
  week = @last_acted else return false
  if wait.grievance == :passed_over { week >= wait.since } else { week > wait.since }
}

// On the morning of any column, a past holds all that the earlier ones did, and nothing else.
pub proof fn remembers_the_year(year: Year, at: Int, house: House, wait: Wait) {
  require 0 <= at < year.columns.size

  spec (columns, past) = (year.columns, year.columns[at].town[house].past)
  claim past.has_written == any i in 0..at {
    columns[i].draft.writer == house
      or columns[i].passed_over.has(house)
      or columns[i].roles[house] is :took_personally(_) | :inherited(_)
  }

  claim past.has_suffered == any i in 0..at {
    columns[i].roles[house] is :took_personally(:worsened | :exposed) | :inherited(_)
  }

  claim past.has_had_advice(wait) == any i in 0..at {
    columns[i].roles[house] is :took_personally(_)
      and (columns[i].week > wait.since
        or (columns[i].week == wait.since and wait.grievance == :passed_over))
  }

  if at > 0 { remembers_the_year(year, at - 1, house, wait) }
}
