// How a column changes the town. The follow-up letters and these changes are both worked out from
// the column's roles, so what a letter reports is what happened.
import random { Rng }
import ./advice { Outcome }
import ./column { Column, Role }
import ./facts { Situation, Temper, Trouble }
import ./past { past_after_column }
import ./town { House, Person, Town, houses, pick, town_size }

pub fn town_after(column: Column, edit rng: Rng) -> Town {
  claim every house in 0..town_size {
    is_consequence(column.roles[house], column.town, column.town[house], result[house])
  }

  claim every house in 0..town_size {
    result[house].is_trouble_known == is_told(column.roles[house], column.town[house])
  }

  claim every house: House { result[house].past == past_after_column(column, house) }

  var people = List<Person>()
  for house in 0..town_size {
    person = person_after(column.town[house], column.roles[house], column.town, edit rng)
    people.push(Person { ..person, past: past_after_column(column, House(house)) })
  }

  people
}

// What each role promises, as the follow-up letters tell it.
pub spec fn is_consequence(role: Role, town: Town, before: Person, after: Person) -> Bool {
  (was, now) = (before.situation, after.situation)
  is_same_person = after.surname == before.surname
    and after.title == before.title
    and after.looks == before.looks
    and now.street == was.street
    and now.trade == was.trade
    and now.pet == was.pet

  is_same_person and match role {
    :bystander => now == was and after.spirits == before.spirits
    :took_personally(:mended) => now.trouble != was.trouble and after.spirits > before.spirits
    :took_personally(:passed_on) => now.trouble != was.trouble and after.spirits == before.spirits
    :took_personally(:unchanged) => now == was and after.spirits == before.spirits
    :took_personally(:worsened | :exposed) => now == was and after.spirits < before.spirits
    :inherited(from) => now.trouble == town[from].situation.trouble
      and now.temper == town[from].situation.temper
      and after.spirits < before.spirits
  }
}

// Whether Aunt Prudence knows someone's trouble once she has read the follow-ups. A trouble that
// has just been found is a secret, and so is a bystander's if it was one before.
pub spec fn is_told(role: Role, before: Person) -> Bool {
  match role {
    :bystander => before.is_trouble_known
    :took_personally(:mended | :passed_on) => false
    :took_personally(_) | :inherited(_) => true
  }
}

fn person_after(before: Person, role: Role, town: Town, edit rng: Rng) -> Person {
  claim is_consequence(role, town, before, result)
  claim result.is_trouble_known == is_told(role, before)

  var person = before
  match role {
    :bystander => {}
    :took_personally(outcome) => {
      person.spirits += change_in_spirits(outcome)
      if outcome.ends_trouble() { find_new_trouble(edit person.situation, edit rng) }

      // Their follow-up tells of the old trouble, but not of one that has come since.
      person.is_trouble_known = not outcome.ends_trouble()
    }
    :inherited(from) => {
      person.situation.trouble = town[from].situation.trouble
      person.situation.temper = town[from].situation.temper
      person.spirits -= 1
      person.is_trouble_known = true
    }
  }

  person
}

table change_in_spirits(outcome: Outcome) -> Int {
  :mended                  => 1
  :passed_on or :unchanged => 0
  :worsened                => -1
  :exposed                 => -2
}

// Nobody in Little Tattling is without a trouble for long.
fn find_new_trouble(edit situation: Situation, edit rng: Rng) {
  situation.trouble = pick(edit rng, Trouble.all.filter(trouble => trouble != situation.trouble))
  situation.temper = pick(edit rng, Temper.all)
}
