// Short descriptions of people and outcomes, for captions and notes.
import ../rules/advice { Outcome }
import ../rules/facts { Situation }
import ../rules/town { House, Person, Town, house_number }
import ../rules/tray { Grievance }
import ./phrases { in_a_list }

pub fn address(person: Person, house: House) -> Text {
  "{house_number(house)} {person.situation.street.label}"
}

pub fn names(town: Town, houses: [House]) -> Text {
  in_a_list(houses.map(house => town[house].name()))
}

pub fn trade_and_pet(situation: Situation) -> Text {
  "a {situation.trade.name} who keeps {situation.pet.label}"
}

pub fn trouble_and_temper(situation: Situation) -> Text {
  "a {situation.temper.name} {situation.trouble.label}"
}

// A trouble stays out of sight until Aunt Prudence has been told of it.
pub fn known_trouble(person: Person) -> Text {
  if person.is_trouble_known { trouble_and_temper(person.situation) } else { "not confided" }
}

// Why the owner of this house is in the tray.
pub fn grievance(kind: Grievance, town: Town, house: House) -> Text {
  match kind {
    :passed_over => "passed over"
    :made_worse => "made worse"
    :landed(from) => "landed with {town[from].name()}’s {town[house].situation.trouble.label}"
  }
}

pub table spirits(level: Int) -> Str {
  ..=-3   => "wretched"
  -2..=-1 => "low"
  0       => "middling"
  1..=2   => "cheerful"
  else    => "radiant"
}

pub table outcome(kind: Outcome) -> Str {
  :mended    => "mended"
  :passed_on => "passed on"
  :unchanged => "no better"
  :worsened  => "made worse"
  :exposed   => "exposed"
}
