import ./column { Draft }
import ./replay { replay }
import ./samples { a_year_of_play }
import ./saved_years { a_year_away, four_weeks_away, reopened }

// The five rules under "The pending tray" in README.md, in their order, on a plain list of those
// who are waiting.
data Slip { house: House, grievance: Grievance, since: Int, waited: Int = 0 }

data PlainTray {
  slips: List<Slip> = [],
  settled: List<House> = [],
  let_go: List<House> = [],
  gave_up: List<House> = [],
}

fn PlainTray.take_out(edit self, is_leaving: fn(Slip) -> Bool) -> List<House> {
  gone = @slips.filter(slip => is_leaving(slip)).map(slip => slip.house).sorted()
  @slips.retain(slip => not gone.has(slip.house))
  gone
}

fn PlainTray.follow(edit self, column: Column, postbag: [House]) {
  (mended, passed_on) = (Role.took_personally(:mended), Role.took_personally(:passed_on))
  roles = column.roles
  for edit slip in @slips { slip.waited += 1 }

  @settled = @take_out(slip => roles[slip.house] == mended)
  @let_go = @take_out(slip => [passed_on, :took_personally(:exposed)].has(roles[slip.house]))
  for house in postbag {
    if house == column.draft.writer or [mended, passed_on].has(roles[house]) { continue }
    if @slips.any(slip => slip.house == house) { continue }
    @slips.push(Slip { house, grievance: :passed_over, since: column.week })
  }

  for house in houses() {
    grievance: Grievance = match roles[house] {
      :took_personally(:worsened) => :made_worse
      :inherited(from) => :landed(from)
      else => continue
    }

    @slips.retain(slip => slip.house != house)
    @slips.push(Slip { house, grievance, since: column.week })
  }

  @gave_up = @take_out(slip => slip.waited == 4)
}

// The first `old_columns` of the year were printed before there was a tray.
fn expect_plain_tray(played: Year, old_columns: Int) {
  var year = Year(played.seed), plain = PlainTray {}
  for at, draft in played.drafts() {
    postbag = copy year.postbag
    expect year.print(Draft { ..draft, fills_tray: at >= old_columns })
    column = year.columns[at]
    if at >= old_columns { plain.follow(column, postbag) }

    expect Leaving.all.map(how => leavers(column, how))
      == [plain.settled, plain.let_go, plain.gave_up]
    expect year.tray.count(wait => wait is not none) == plain.slips.size
    for slip in plain.slips {
      expect year.tray[slip.house] == Wait { grievance: slip.grievance, since: slip.since }
      expect year.tray[slip.house]?.columns_left(year.week()) == 4 - slip.waited
    }
  }
}

test "the tray is what the five rules make it, every week of a year" (seed: Int) {
  expect_plain_tray(a_year_of_play(seed), 0)
}

test "it fills from the first column after the old ones" (seed: Int, old_columns: u8) {
  expect_plain_tray(a_year_of_play(seed), old_columns % 53)
}

test "a year that was saved before there was a tray opens with an empty one" {
  expect reopened(each(four_weeks_away, a_year_away)).tray == empty_tray()
}

test "a year goes just the same without the tray" (seed: Int) {
  with_tray = a_year_of_play(seed)
  without = replay(seed, with_tray.drafts().map(draft => Draft { ..draft, fills_tray: false }))
  expect without.columns.all(column => column.tray == empty_tray())
  expect with_tray.columns.any(column => column.tray != empty_tray())
  expect without.columns.map(column => (column.town, column.roles, column.passed_over))
    == with_tray.columns.map(column => (column.town, column.roles, column.passed_over))
}
