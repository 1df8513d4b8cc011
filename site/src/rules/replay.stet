// Opening a saved year, which is only a seed and drafts, and the proof that it comes out the same.
import ./column { Draft }
import ./year { Year }

// Stops at a draft that can't be printed, which only a damaged save would have.
pub fn replay(seed: Int, drafts: [Draft]) -> Year {
  spec printed = result.columns.size
  claim result.seed == seed and printed <= drafts.size
  claim result.drafts() == drafts[..printed]
  claim printed == drafts.size or not result.postbag.has(drafts[printed].writer)
  claim is_played_out(result)

  var year = Year(seed)
  for at, draft in drafts {
    invariant year.seed == seed and year.columns.size == at
    invariant every i in 0..at { year.columns[i].draft == drafts[i] }
    invariant identical(played_out(seed, drafts[..at]), some(year))

    if not year.print(draft) { break }
  }

  year
}

// A year that was saved opens as it was, with nothing lost or changed.
pub proof fn reopens_as_it_was(year: Year) {
  require is_played_out(year)
  claim identical(replay(year.seed, year.drafts()), year)

  spec reached = replay(year.seed, year.drafts()).columns.size
  if reached < year.columns.size { passes_through(year.seed, year.drafts(), reached + 1) }
}

// If all of the drafts can be printed, so can the first few.
proof fn passes_through(seed: Int, drafts: [Draft], count: Int) {
  require 0 <= count <= drafts.size, played_out(seed, drafts) is not none
  claim played_out(seed, drafts[..count]) is not none

  if count < drafts.size { passes_through(seed, drafts[..drafts.size - 1], count) }
}

// Whether this is just the year that its own seed and drafts lead to.
pub spec fn is_played_out(year: Year) -> Bool {
  identical(played_out(year.seed, year.drafts()), some(year))
}

// The year that comes of printing all of these drafts, or none if one of them would be refused.
spec fn played_out(seed: Int, drafts: [Draft]) -> Year? {
  last = drafts.last() else return opened(seed)
  before = try played_out(seed, drafts[..drafts.size - 1])
  with_column(before, last)
}

// These two return optionals, which lets a recursive spec function use them.
fn opened(seed: Int) -> Year? { Year(seed) }

fn with_column(before: Year, draft: Draft) -> Year? {
  var year = before
  if year.print(draft) { some(year) } else { none }
}
