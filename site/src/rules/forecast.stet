// Who Aunt Prudence can tell will recognise themselves, going only by what she knows.
import ./column { Column }
import ./details { Detail, all_fit }
import ./facts { Situation, Temper, Trouble }
import ./town { House, Person, Town, houses, town_size }

pub type Chance = sure | possible | ruled_out

pub data Forecast { sure: List<House>, possible: List<House> }

pub type Cover = safe | risky | blown

fn is_private(detail: Detail) -> Bool {
  claim result == (detail is :trouble(_) | :circle(_) | :temper(_) | :skin(_))

  detail.topic() is :trouble | :temper
}

pub fn chance_of(person: Person, details: [Detail]) -> Chance {
  claim if result == :sure { all_fit(details, person.situation) }
  claim if result == :ruled_out { not all_fit(details, person.situation) }
  claim if person.is_trouble_known { result != :possible }

  is_hidden = not person.is_trouble_known
  if details.any(
    detail => not (is_hidden and is_private(detail)) and not detail.fits(person.situation)
  ) {
    return :ruled_out
  }

  if is_hidden and details.any(is_private) { :possible } else { :sure }
}

// The forecast for someone who hasn't confided is the same whatever their trouble is.
pub proof fn keeps_secrets(person: Person, trouble: Trouble, temper: Temper, details: [Detail]) {
  require not person.is_trouble_known
  claim chance_of(person, details) == chance_of(
    Person { ..person, situation: Situation { ..person.situation, trouble, temper } },
    details,
  )
}

pub fn forecast(town: Town, writer: House, details: [Detail]) -> Forecast {
  claim every house in result.sure { house != writer and all_fit(details, town[house].situation) }
  claim every house in 0..town_size {
    if house != writer and all_fit(details, town[house].situation) {
      result.sure.has(house) or result.possible.has(house)
    }
  }

  // It doubts only those who haven't confided, and whom the public details fit.
  claim every house in result.possible {
    house != writer
      and not town[house].is_trouble_known
      and details.any(is_private)
      and every detail in details { is_private(detail) or detail.fits(town[house].situation) }
  }

  others = houses().filter(house => house != writer)
  Forecast {
    sure: others.filter(house => chance_of(town[house], details) == :sure),
    possible: others.filter(house => chance_of(town[house], details) == :possible),
  }
}

// The whole forecast is the same in two towns that differ only in troubles that weren't confided.
pub proof fn keeps_every_secret(town: Town, other: Town, writer: House, details: [Detail]) {
  require every house in 0..town_size { looks_the_same(town[house], other[house]) }
  claim forecast(town, writer, details) == forecast(other, writer, details)

  prove every house in 0..town_size {
    chance_of(town[house], details) == chance_of(other[house], details)
  }
}

spec fn looks_the_same(a: Person, b: Person) -> Bool {
  (trouble, temper) = (b.situation.trouble, b.situation.temper)
  a == b
    or (not a.is_trouble_known
      and b == Person { ..a, situation: Situation { ..a.situation, trouble, temper } })
}

pub fn Forecast.cover(self) -> Cover {
  if not @sure.is_empty() { :safe } else if @possible.is_empty() { :blown } else { :risky }
}

// A writer who was called safe is never exposed, and a warning of certain exposure is never idle.
pub proof fn never_misleads(column: Column) {
  spec cover = forecast(column.town, column.draft.writer, column.details).cover()
  claim if cover == :safe { not column.is_writer_exposed() }
  claim if cover == :blown { column.is_writer_exposed() }
  claim if every person in column.town { person.is_trouble_known } { cover != :risky }
}
