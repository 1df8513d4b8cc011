// A year of weekly columns. Everything in it follows from its seed and the drafts that were sent.
import random { Rng }
import ./aftermath { is_consequence, is_told, town_after }
import ./column { Column, Draft, publish }
import ./past { Past, past_after_column }
import ./queue { Queue, are_different, letters_a_week }
import ./town { House, Person, Town, generate, town_size }
import ./tray { Tray, empty_tray, is_tray_after, tray_after }

pub const weeks_in_year = 52

pub type Year {
  pub readonly seed: Int,
  pub readonly town: Town,
  pub readonly columns: List<Column> = [],
  // The people whose letters are waiting this week.
  pub readonly postbag: List<House>,
  pub readonly tray: Tray,
  queue: Queue,
}
  claim @columns.size <= weeks_in_year
  claim every i, column in @columns { column.week == i + 1 }
  // The town changes only as the columns change it, from the first week to the present one.
  claim every i in 1..@columns.size { is_town_after(@columns[i - 1], @columns[i].town) }
  claim if @columns.last() is some(column) { is_town_after(column, @town) }
  // Nobody has a past when the year begins.
  claim every person in (@columns.first()?.town else @town) { person.past == Past {} }
  // Three different people have written, and so confided their troubles, until the year is over.
  claim @postbag.size == if @columns.size == weeks_in_year { 0 } else { 3 }
  claim are_different(@postbag) and every house in @postbag { @town[house].is_trouble_known }
  // The tray starts empty, and changes only as the columns change it.
  claim every wait in (@columns.first()?.tray else @tray) { wait is none }
  claim every i in 1..@columns.size { is_tray_after(@columns[i - 1], @columns[i].tray) }
  claim if @columns.last() is some(column) { is_tray_after(column, @tray) }
  // Everyone in it has confided their present trouble, and has from one to four columns left.
  claim every house in 0..town_size {
    if @tray[house] is some(wait) {
      @town[house].is_trouble_known and @columns.size - 4 < wait.since <= @columns.size
    }
  }

spec fn is_town_after(column: Column, town: Town) -> Bool {
  every house in 0..town_size {
    is_consequence(column.roles[house], column.town, column.town[house], town[house])
      and town[house].past == past_after_column(column, House(house))
  }
}

pub fn Year.new(seed: Int) -> Year {
  claim result.seed == seed and result.columns.is_empty()

  var rng = random.stream(seed, 0)
  var town: Town = generate(edit rng), queue = Queue()
  postbag = fill_postbag(edit town, edit queue, 1, edit rng)
  Year { seed, town, postbag, tray: empty_tray(), queue }
}

pub fn Year.drafts(self) -> List<Draft> { @columns.map(column => column.draft) }

pub fn Year.week(self) -> Int { @columns.size + 1 }

// One week's Gazette, in one town.
pub data Issue { seed: Int, week: Int }

pub fn Year.next_issue(self) -> Issue {
  claim result.seed == @seed and result.week == @columns.size + 1

  Issue { seed: @seed, week: @week() }
}

pub fn Year.is_over(self) -> Bool { @columns.size == weeks_in_year }

// Returns false, and changes nothing, unless the draft answers a letter that's waiting.
pub fn Year.print(edit self, draft: Draft) -> Bool {
  claim result == (not (old self).is_over() and (old @postbag).has(draft.writer))
  claim if not result { identical(self, old self) }
  claim @seed == old @seed

  // The scrapbook gains this draft, as read by the town of that week, and loses nothing.
  claim if result {
    @columns.size == old @columns.size + 1
      and @columns[..old @columns.size] == old @columns
      and @columns[old @columns.size].draft == draft
      and @columns[old @columns.size].town == old @town
  }

  // The column remembers whose letters were left in the postbag.
  claim if result {
    every house: House {
      @columns[old @columns.size].passed_over.has(house)
        == ((old @postbag).has(house) and house != draft.writer)
    }
  }

  // A trouble comes to be known only through a follow-up or one of next week's letters.
  claim if result {
    every house in 0..town_size {
      @town[house].is_trouble_known
        == (@postbag.has(House(house))
          or is_told(@columns[old @columns.size].roles[house], (old @town)[house]))
    }
  }

  if @is_over() or not @postbag.has(draft.writer) { return false }

  var rng = random.stream(@seed, @week())
  passed_over = @postbag.filter(house => house != draft.writer)
  column = publish(@week(), @town, draft, edit rng, passed_over: passed_over, tray: @tray)
  @town = town_after(column, edit rng)
  @tray = tray_after(column)
  @queue.note_follow_ups(column)
  @columns.push(column)
  @postbag = if @columns.size == weeks_in_year {
    []
  } else {
    fill_postbag(edit @town, edit @queue, @columns.size + 1, edit rng)
  }

  true
}

fn fill_postbag(edit town: Town, edit queue: Queue, week: Int, edit rng: Rng) -> List<House> {
  claim result.size == letters_a_week and are_different(result)
  claim only_confided(old town, town, result)

  writers = queue.next_writers(town, edit rng)
  for house in writers.due { queue.send_to_back(house, week) }
  confide_troubles(edit town, writers.all)
  writers.all
}

fn confide_troubles(edit town: Town, writers: [House]) {
  claim only_confided(old town, town, writers)

  for at, house in writers {
    invariant only_confided(old town, town, writers[..at])

    town[house].is_trouble_known = true
  }
}

// The writers' troubles have become known, and nothing else has changed.
spec fn only_confided(before: Town, after: Town, writers: [House]) -> Bool {
  every house in 0..town_size {
    after[house] == Person {
      ..before[house],
      is_trouble_known: before[house].is_trouble_known or writers.has(House(house)),
    }
  }
}
