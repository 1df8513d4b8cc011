// The pending tray: who is waiting for an answer, and how each column changes that. Like the town's
// changes, this is worked out from the column's roles, and has no say in them.
import ./column { Column, Role }
import ./town { House, houses, town_size }

// How many further columns someone will wait through.
pub const patience = 4

pub type Grievance = passed_over | made_worse | landed(from: House)

// `since` is the week of the column that gave them their grievance.
pub data Wait { grievance: Grievance, since: Int }

// This counts the column of that week.
pub fn Wait.columns_left(self, week: Int) -> Int { @since + patience + 1 - week }

// Each house has one place, so nobody can be in the tray twice.
pub type Tray = List<Wait?> where it.size == town_size

pub fn empty_tray() -> Tray { houses().map(_ => none) }

// Someone who passed their trouble on, or was exposed, is let go with no gain or loss.
pub type Leaving = settled | let_go | gave_up

// This is none for someone who stays in the tray, or wasn't in it.
pub fn leaving(column: Column, house: House) -> Leaving? {
  wait = try column.tray[house]
  match column.roles[house] {
    :took_personally(:mended) => some(:settled)
    :took_personally(:passed_on | :exposed) => some(:let_go)
    :took_personally(:worsened) | :inherited(_) => none
    :took_personally(:unchanged) | :bystander => {
      if wait.columns_left(column.week) == 1 { some(:gave_up) } else { none }
    }
  }
}

pub fn leavers(column: Column, how: Leaving) -> List<House> {
  houses().filter(house => leaving(column, house) == how)
}

pub fn tray_after(column: Column) -> Tray { houses().map(house => wait_after(column, house)) }

fn wait_after(column: Column, house: House) -> Wait? {
  before = column.tray[house]
  if leaving(column, house) is not none { return none }
  if before is none and not column.draft.fills_tray { return none }

  grievance: Grievance = match column.roles[house] {
    :took_personally(:worsened) => :made_worse
    :inherited(from) => :landed(from)
    :took_personally(:mended | :passed_on) => return none
    _ if before is none and column.passed_over.has(house) => :passed_over
    else => return before
  }

  Wait { grievance, since: column.week }
}
