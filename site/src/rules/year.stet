// A year of weekly columns. Everything in it follows from its seed and the drafts that were sent.
import random { Rng }
import ./aftermath { is_consequence, town_after }
import ./column { Column, Draft, publish }
import ./town { House, Person, Town, generate, houses, town_size }

pub const weeks_in_year = 52
const letters_a_week = 3

// Someone who was exposed joins the queue of writers this many weeks late.
const weeks_of_sulking = 26

pub type Year {
  pub readonly seed: Int,
  pub readonly town: Town,
  pub readonly columns: List<Column> = [],
  // The people whose letters are waiting this week.
  pub readonly postbag: List<House> = [],
  // For each person who has been heard from, the week in which they went back in the queue.
  queued_in: Map<House, Int> = Map(),
}
  claim @columns.size <= weeks_in_year

pub fn Year.new(seed: Int) -> Year {
  var rng = random.stream(seed, 0)
  var year = Year { seed, town: generate(edit rng) }
  year.fill_postbag(edit rng)
  year
}

// Stops at a draft that can't be printed, which only a damaged save would have.
pub fn replay(seed: Int, drafts: [Draft]) -> Year {
  var year = Year(seed)
  for draft in drafts {
    if not year.print(draft) { break }
  }

  year
}

pub fn Year.week(self) -> Int { @columns.size + 1 }

pub fn Year.is_over(self) -> Bool { @columns.size == weeks_in_year }

// Returns false, and changes nothing, unless the draft answers a letter that's waiting.
pub fn Year.print(edit self, draft: Draft) -> Bool {
  claim result == (not (old self).is_over() and (old @postbag).has(draft.writer))
  claim if not result { identical(self, old self) }

  // The scrapbook gains this draft, as read by the town of that week, and loses nothing.
  claim if result {
    @columns.size == old @columns.size + 1
      and @columns[..old @columns.size] == old @columns
      and @columns[old @columns.size].draft == draft
      and @columns[old @columns.size].town == old @town
  }

  // Next week's town is just what that column made of it.
  claim if result {
    every house in 0..town_size {
      is_consequence(
        @columns[old @columns.size].roles[house],
        old @town,
        (old @town)[house],
        @town[house],
      )
    }
  }

  if @is_over() or not @postbag.has(draft.writer) { return false }

  var rng = random.stream(@seed, @week())
  column = publish(@week(), @town, draft, edit rng)
  @town = town_after(column, edit rng)
  for response in column.responses() {
    delay = if response.outcome == :exposed { weeks_of_sulking } else { 0 }
    @send_to_back_of_queue(response.house, column.week + delay)
  }

  @columns.push(column)
  @fill_postbag(edit rng)
  true
}

// The next letters are from those who have been quiet longest, and are about different troubles.
fn Year.fill_postbag(edit self, edit rng: Rng) {
  claim @columns == old @columns and only_confided(old @town, @town)

  @postbag.clear()
  if @is_over() { return }

  var queue = houses()
  rng.shuffle(edit queue)
  queue.sort_by(house => @queued_in.get(house) else 0)
  for house in queue {
    trouble = @town[house].situation.trouble
    if @postbag.any(other => @town[other].situation.trouble == trouble) { continue }

    @postbag.push(house)
    @town[house].is_trouble_known = true
    @send_to_back_of_queue(house, @week())
    if @postbag.size == letters_a_week { break }
  }

  // Advice can leave the town with too few kinds of trouble. Those who then make up the number keep
  // their place in the queue, so that years which were saved without them replay as they did.
  for house in queue {
    if @postbag.size == letters_a_week { break }
    if @postbag.has(house) { continue }

    @postbag.push(house)
    @town[house].is_trouble_known = true
  }
}

spec fn only_confided(before: Town, after: Town) -> Bool {
  every house in 0..town_size {
    after[house] == Person { ..before[house], is_trouble_known: after[house].is_trouble_known }
  }
}

fn Year.send_to_back_of_queue(edit self, house: House, week: Int) {
  @queued_in[house] = max(week, @queued_in.get(house) else 0)
}
