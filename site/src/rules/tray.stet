// The pending tray: who is waiting for an answer, and how each column changes that. Like the town's
// changes, this is worked out from the column's roles, and has no say in them.
import ./column { Column, Role }
import ./town { House, houses, town_size }
import ./year { Year }

// How many further columns someone will wait through.
pub const patience = 4

pub type Grievance = passed_over | made_worse | landed(from: House)

// `since` is the week of the column that gave them their grievance.
pub data Wait { grievance: Grievance, since: Int }

// This counts the column of that week.
pub fn Wait.columns_left(self, week: Int) -> Int { @since + patience + 1 - week }

// Each house has one place, so nobody can be in the tray twice.
pub type Tray = List<Wait?> where it.size == town_size

pub fn empty_tray() -> Tray {
  claim every wait in result { wait is none }

  houses().map(_ => none)
}

// Someone who passed their trouble on, or was exposed, is let go with no gain or loss.
pub type Leaving = settled | let_go | gave_up

// This is none for someone who stays in the tray, or wasn't in it.
pub fn leaving(column: Column, house: House) -> Leaving? {
  spec wait = column.tray[house]
  spec role = column.roles[house]
  claim (result == :settled) == (wait is not none and role == :took_personally(:mended))
  claim (result == :let_go)
    == (wait is not none and role is :took_personally(:passed_on | :exposed))
  claim (result == :gave_up)
    == (wait is some(waited)
      and column.week == waited.since + 4
      and role is :bystander | :took_personally(:unchanged))

  waiting = try column.tray[house]
  match column.roles[house] {
    :took_personally(:mended) => some(:settled)
    :took_personally(:passed_on | :exposed) => some(:let_go)
    :took_personally(:worsened) | :inherited(_) => none
    :took_personally(:unchanged) | :bystander => {
      if waiting.columns_left(column.week) == 1 { some(:gave_up) } else { none }
    }
  }
}

pub fn leavers(column: Column, how: Leaving) -> List<House> {
  // Each is listed once, and so is paid or charged for once.
  claim every house: House { result.has(house) == (leaving(column, house) == how) }
  claim every later in 0..result.size {
    every earlier in 0..later { result[earlier] != result[later] }
  }

  houses().filter(house => leaving(column, house) == how)
}

pub fn tray_after(column: Column) -> Tray {
  claim is_tray_after(column, result)

  houses().map(house => wait_after(column, house))
}

pub spec fn is_tray_after(column: Column, tray: Tray) -> Bool {
  every house in 0..town_size { is_wait_after(column, House(house), tray[house]) }
}

// Who stays, who joins, and for what.
pub spec fn is_wait_after(column: Column, house: House, after: Wait?) -> Bool {
  (before, role) = (column.tray[house], column.roles[house])
  is_ended = role is :took_personally(:mended | :passed_on)
  if before is none and not column.draft.fills_tray {
    after is none
  } else if role == :took_personally(:worsened) {
    after == Wait { grievance: :made_worse, since: column.week }
  } else if role is :inherited(from) {
    after == Wait { grievance: :landed(from), since: column.week }
  } else if before is not none {
    if leaving(column, house) is none { after == before } else { after is none }
  } else if column.passed_over.has(house) and not is_ended {
    after == Wait { grievance: :passed_over, since: column.week }
  } else {
    after is none
  }
}

fn wait_after(column: Column, house: House) -> Wait? {
  claim is_wait_after(column, house, result)

  // Nobody drops out unaccounted for, and nobody who is paid or charged for stays.
  claim (leaving(column, house) is not none) == (column.tray[house] is not none and result is none)

  before = column.tray[house]
  if leaving(column, house) is not none { return none }
  if before is none and not column.draft.fills_tray { return none }

  grievance: Grievance = match column.roles[house] {
    :took_personally(:worsened) => :made_worse
    :inherited(from) => :landed(from)
    :took_personally(:mended | :passed_on) => return none
    _ if before is none and column.passed_over.has(house) => :passed_over
    else => return before
  }

  Wait { grievance, since: column.week }
}

// Whoever leaves the tray twice began a new wait in between, so no wait is paid or charged for
// twice.
pub proof fn ends_each_wait_once(year: Year, house: House, first: Int, later: Int) {
  require 0 <= first < later < year.columns.size, leaving(year.columns[first], house) is not none
  claim if year.columns[later].tray[house] is some(wait) { wait.since > year.columns[first].week }

  if first + 1 < later { ends_each_wait_once(year, house, first, later - 1) }
}
