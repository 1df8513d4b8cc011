// What each person has had to do with the column this year, which their letters mustn't deny. It's
// worked out from the columns' roles, and has no say in them.
//
// A letter goes by its sender's past at the moment of writing it. A week has three such moments:
//
// 1. A letter for the postbag comes first, and goes by `Person.past`, which has the earlier weeks.
// 2. A follow-up or a complaint goes by `past_before_column`. Its sender may have had a letter in
//    that week's postbag, but what the column did to them is its news, and not yet their past.
// 3. A cancellation comes last, and goes by `past_after_column`. Its sender may have acted on that
//    very column, and sent a follow-up to say so.
import ./column { Column }
import ./town { House }
import ./tray { Wait }
import ./year { Year }

pub data Past {
  // Whether they've sent any letter: one for the postbag, a follow-up or a complaint.
  has_written: Bool = false,
  // Whether a column has made them worse, exposed them or landed them with a trouble.
  has_suffered: Bool = false,
  // The week of the latest column that they acted on.
  last_acted: Int? = none,
}

// The earlier weeks, and the postbag that this column was chosen from.
pub fn past_before_column(column: Column, house: House) -> Past {
  earlier = column.town[house].past
  is_in_postbag = house == column.draft.writer or column.passed_over.has(house)
  Past { ..earlier, has_written: earlier.has_written or is_in_postbag }
}

// The earlier weeks, that postbag and the column itself. This is the next week's `Person.past`.
pub fn past_after_column(column: Column, house: House) -> Past {
  (earlier, role) = (column.town[house].past, column.roles[house])
  Past {
    has_written: earlier.has_written or role != :bystander or column.passed_over.has(house),
    has_suffered: earlier.has_suffered or role.is_harmed() or role == :took_personally(:exposed),
    last_acted: if role is :took_personally(_) { some(column.week) } else { earlier.last_acted },
  }
}

// The column that passed someone over can be their answer, but the one that harmed them is what
// they're waiting to have put right.
pub fn Past.has_had_advice(self, wait: Wait) -> Bool {
  week = @last_acted else return false
  if wait.grievance == :passed_over { week >= wait.since } else { week > wait.since }
}

// On the morning of any column, a past holds all that the earlier ones did, and nothing else.
pub proof fn remembers_the_year(year: Year, at: Int, house: House, wait: Wait) {
  require 0 <= at < year.columns.size

  spec (columns, past) = (year.columns, year.columns[at].town[house].past)
  claim past.has_written == any i in 0..at {
    columns[i].draft.writer == house
      or columns[i].passed_over.has(house)
      or columns[i].roles[house] is :took_personally(_) | :inherited(_)
  }

  claim past.has_suffered == any i in 0..at {
    columns[i].roles[house] is :took_personally(:worsened | :exposed) | :inherited(_)
  }

  claim past.has_had_advice(wait) == any i in 0..at {
    columns[i].roles[house] is :took_personally(_)
      and (columns[i].week > wait.since
        or (columns[i].week == wait.since and wait.grievance == :passed_over))
  }

  if at > 0 { remembers_the_year(year, at - 1, house, wait) }
}
