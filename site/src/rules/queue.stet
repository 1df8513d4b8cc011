// The queue to write to Aunt Prudence, which decides whose letters come each week.
import random { Rng }
import ./column { Column }
import ./town { House, Town, houses }

pub const letters_a_week = 3

// Someone who was exposed joins the queue this many weeks late.
const weeks_of_sulking = 26

pub type Queue {
  // For each person who has been heard from, the week in which they went to the back.
  joined_in: Map<House, Int> = Map(),
}

pub fn Queue.new() -> Queue { Queue {} }

pub data Writers {
  all: List<House>,
  // These go to the back of the queue. Any others only made up the number, and keep their place, so
  // that years which were saved without them replay as they did.
  due: List<House>,
}

// The next letters are from those who have been quiet longest, and are about different troubles.
pub fn Queue.next_writers(self, town: Town, edit rng: Rng) -> Writers {
  claim result.all.size == letters_a_week and are_different(result.all)

  var line = houses()
  rng.shuffle(edit line)
  line.sort_by(house => @joined_in.get(house) else 0)

  // The line has at least three different people in it, so the postbag can always be filled.
  prove houses()[0] == 0 and houses()[1] == 1 and houses()[2] == 2
  prove line.has(0) and line.has(1) and line.has(2)

  var due = List<House>()
  for house in line {
    if due.size == letters_a_week { break }
    trouble = town[house].situation.trouble
    if not due.any(other => town[other].situation.trouble == trouble) { due.push(house) }
  }

  // Advice can leave the town with too few kinds of trouble, and then others make up the number.
  var all = due
  for at, house in line {
    invariant every i in 0..at { all.has(line[i]) }

    if all.size == letters_a_week { break }
    if not all.has(house) { all.push(house) }
  }

  prove all.size == letters_a_week or (all.has(0) and all.has(1) and all.has(2))
  Writers { all, due }
}

pub spec fn are_different(writers: [House]) -> Bool {
  every later in 0..writers.size {
    every earlier in 0..later { writers[earlier] != writers[later] }
  }
}

pub fn Queue.send_to_back(edit self, house: House, week: Int) {
  @joined_in[house] = max(week, @joined_in.get(house) else 0)
}

// Everyone who took a column personally has just written to say so, and goes to the back.
pub fn Queue.note_follow_ups(edit self, column: Column) {
  for response in column.responses() {
    delay = if response.outcome == :exposed { weeks_of_sulking } else { 0 }
    @send_to_back(response.house, column.week + delay)
  }
}
