// A year of weekly columns. Everything in it follows from its seed and the drafts that were sent.
import random { Rng }
import ./aftermath { is_consequence, is_told, town_after }
import ./column { Column, Draft, publish }
import ./past { Past, past_after_column }
import ./town { House, Person, Town, generate, houses, town_size }
import ./tray { Tray, empty_tray, is_tray_after, tray_after }

pub const weeks_in_year = 52
const letters_a_week = 3

// Someone who was exposed joins the queue of writers this many weeks late.
const weeks_of_sulking = 26

pub type Year {
  pub readonly seed: Int,
  pub readonly town: Town,
  pub readonly columns: List<Column> = [],
  // The people whose letters are waiting this week.
  pub readonly postbag: List<House>,
  pub readonly tray: Tray,
  // For each person who has been heard from, the week in which they went back in the queue.
  queued_in: Map<House, Int>,
}
  claim @columns.size <= weeks_in_year
  claim every i, column in @columns { column.week == i + 1 }
  // The town changes only as the columns change it, from the first week to the present one.
  claim every i in 1..@columns.size { is_town_after(@columns[i - 1], @columns[i].town) }
  claim if @columns.last() is some(column) { is_town_after(column, @town) }
  // Nobody has a past when the year begins.
  claim every person in (@columns.first()?.town else @town) { person.past == Past {} }
  // Three different people have written, and so confided their troubles, until the year is over.
  claim @postbag.size == if @columns.size == weeks_in_year { 0 } else { 3 }
  claim are_different(@postbag) and every house in @postbag { @town[house].is_trouble_known }
  // The tray starts empty, and changes only as the columns change it.
  claim every wait in (@columns.first()?.tray else @tray) { wait is none }
  claim every i in 1..@columns.size { is_tray_after(@columns[i - 1], @columns[i].tray) }
  claim if @columns.last() is some(column) { is_tray_after(column, @tray) }
  // Everyone in it has confided their present trouble, and has from one to four columns left.
  claim every house in 0..town_size {
    if @tray[house] is some(wait) {
      @town[house].is_trouble_known and @columns.size - 4 < wait.since <= @columns.size
    }
  }

spec fn is_town_after(column: Column, town: Town) -> Bool {
  every house in 0..town_size {
    is_consequence(column.roles[house], column.town, column.town[house], town[house])
      and town[house].past == past_after_column(column, House(house))
  }
}

pub fn Year.new(seed: Int) -> Year {
  claim result.seed == seed and result.columns.is_empty()

  var rng = random.stream(seed, 0)
  var town: Town = generate(edit rng), queued_in = Map<House, Int>()
  postbag = next_postbag(edit town, edit queued_in, 1, edit rng)
  Year { seed, town, postbag, tray: empty_tray(), queued_in }
}

pub fn Year.drafts(self) -> List<Draft> { @columns.map(column => column.draft) }

pub fn Year.week(self) -> Int { @columns.size + 1 }

// One week's Gazette, in one town.
pub data Issue { seed: Int, week: Int }

pub fn Year.next_issue(self) -> Issue {
  claim result.seed == @seed and result.week == @columns.size + 1

  Issue { seed: @seed, week: @week() }
}

pub fn Year.is_over(self) -> Bool { @columns.size == weeks_in_year }

// Returns false, and changes nothing, unless the draft answers a letter that's waiting.
pub fn Year.print(edit self, draft: Draft) -> Bool {
  claim result == (not (old self).is_over() and (old @postbag).has(draft.writer))
  claim if not result { identical(self, old self) }
  claim @seed == old @seed

  // The scrapbook gains this draft, as read by the town of that week, and loses nothing.
  claim if result {
    @columns.size == old @columns.size + 1
      and @columns[..old @columns.size] == old @columns
      and @columns[old @columns.size].draft == draft
      and @columns[old @columns.size].town == old @town
  }

  // The column remembers whose letters were left in the postbag.
  claim if result {
    every house: House {
      @columns[old @columns.size].passed_over.has(house)
        == ((old @postbag).has(house) and house != draft.writer)
    }
  }

  // Next week's town is just what that column made of it.
  claim if result {
    every house in 0..town_size {
      is_consequence(
        @columns[old @columns.size].roles[house],
        old @town,
        (old @town)[house],
        @town[house],
      )
    }
  }

  // A trouble comes to be known only through a follow-up or one of next week's letters.
  claim if result {
    every house in 0..town_size {
      @town[house].is_trouble_known
        == (@postbag.has(House(house))
          or is_told(@columns[old @columns.size].roles[house], (old @town)[house]))
    }
  }

  if @is_over() or not @postbag.has(draft.writer) { return false }

  var rng = random.stream(@seed, @week())
  passed_over = @postbag.filter(house => house != draft.writer)
  column = publish(@week(), @town, draft, edit rng, passed_over: passed_over, tray: @tray)
  @town = town_after(column, edit rng)
  @tray = tray_after(column)
  for response in column.responses() {
    delay = if response.outcome == :exposed { weeks_of_sulking } else { 0 }
    send_to_back_of_queue(edit @queued_in, response.house, column.week + delay)
  }

  @columns.push(column)
  @postbag = if @columns.size == weeks_in_year {
    []
  } else {
    next_postbag(edit @town, edit @queued_in, @columns.size + 1, edit rng)
  }

  true
}

// The next letters are from those who have been quiet longest, and are about different troubles.
fn next_postbag(
  edit town: Town,
  edit queued_in: Map<House, Int>,
  week: Int,
  edit rng: Rng,
) -> List<House> {
  claim result.size == letters_a_week and are_different(result)
  claim only_confided(old town, town, result)

  var queue = houses()
  rng.shuffle(edit queue)
  queue.sort_by(house => queued_in.get(house) else 0)

  // The queue has at least three different people in it, so the postbag can always be filled.
  prove houses()[0] == 0 and houses()[1] == 1 and houses()[2] == 2
  prove queue.has(0) and queue.has(1) and queue.has(2)

  var postbag = List<House>()
  for house in queue {
    if postbag.size == letters_a_week { break }
    trouble = town[house].situation.trouble
    if postbag.any(other => town[other].situation.trouble == trouble) { continue }

    postbag.push(house)
    send_to_back_of_queue(edit queued_in, house, week)
  }

  // Advice can leave the town with too few kinds of trouble. Those who then make up the number keep
  // their place in the queue, so that years which were saved without them replay as they did.
  for at, house in queue {
    invariant every i in 0..at { postbag.has(queue[i]) }

    if postbag.size == letters_a_week { break }
    if not postbag.has(house) { postbag.push(house) }
  }

  prove postbag.size == letters_a_week or (postbag.has(0) and postbag.has(1) and postbag.has(2))
  for at, house in postbag {
    invariant only_confided(old town, town, postbag[..at])

    town[house].is_trouble_known = true
  }

  postbag
}

spec fn are_different(writers: [House]) -> Bool {
  every later in 0..writers.size {
    every earlier in 0..later { writers[earlier] != writers[later] }
  }
}

// The writers' troubles have become known, and nothing else has changed.
spec fn only_confided(before: Town, after: Town, writers: [House]) -> Bool {
  every house in 0..town_size {
    after[house] == Person {
      ..before[house],
      is_trouble_known: before[house].is_trouble_known or writers.has(House(house)),
    }
  }
}

fn send_to_back_of_queue(edit queued_in: Map<House, Int>, house: House, week: Int) {
  queued_in[house] = max(week, queued_in.get(house) else 0)
}
