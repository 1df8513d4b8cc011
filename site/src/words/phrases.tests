// A townsperson who goes by the printed words alone. What the words mean is written out here from
// plain English, and mustn't be taken from the game's own tables, which are what it checks.
import ../rules/details { blurred_detail, exact_detail }
import ../rules/facts { Pet, Situation, Street, Temper, Trade, Trouble }

table ways_to_say_street(street: Street) -> [Str; 2] {
  :church_walk => ["Church Walk", "north of the river"]
  :mill_lane   => ["Mill Lane", "north of the river"]
  :goose_green => ["Goose Green", "south of the river"]
  :pudding_row => ["Pudding Row", "south of the river"]
}

table ways_to_say_trade(trade: Trade) -> [Str; 2] {
  :baker   => ["baker", "shopkeeper"]
  :grocer  => ["grocer", "shopkeeper"]
  :joiner  => ["joiner", "workshop"]
  :potter  => ["potter", "workshop"]
  :teacher => ["teacher", "professional"]
  :doctor  => ["doctor", "professional"]
}

table ways_to_say_pet(pet: Pet) -> [Str; 2] {
  :cat    => ["a cat", "with fur"]
  :dog    => ["a dog", "with fur"]
  :parrot => ["a parrot", "with feathers"]
  :hens   => ["hens", "with feathers"]
}

table ways_to_say_trouble(trouble: Trouble) -> [Str; 2] {
  :lodger   => ["lodger", "under my own roof"]
  :sister   => ["sister", "under my own roof"]
  :ladder   => ["ladder", "certain neighbour"]
  :trombone => ["trombon", "certain neighbour"]
  :admirer  => ["admirer", "know socially"]
  :marrow   => ["marrow", "know socially"]
}

table ways_to_say_temper(temper: Temper) -> [Str; 2] {
  :proud     => ["proud", "thin-skinned"]
  :timid     => ["timid", "thin-skinned"]
  :forgetful => ["forgetful", "thick-skinned"]
  :brazen    => ["brazen", "thick-skinned"]
}

pub fn mentions(text: Str, cues: [Str]) -> Bool { cues.any(cue => text.contains(cue)) }

pub fn mentions_any_fact(text: Str) -> Bool {
  Street.all.any(street => mentions(text, ways_to_say_street(street)))
    or Trade.all.any(trade => mentions(text, ways_to_say_trade(trade)))
    or Pet.all.any(pet => mentions(text, ways_to_say_pet(pet)))
    or Trouble.all.any(trouble => mentions(text, ways_to_say_trouble(trouble)))
    or Temper.all.any(temper => mentions(text, ways_to_say_temper(temper)))
}

pub fn troubles_in(text: Str) -> List<Trouble> {
  Trouble.all.filter(trouble => text.contains(ways_to_say_trouble(trouble)[0]))
}

// Whether this reader could say the sentence of themselves. How it begins tells what it's about.
pub fn is_true_of(sentence: Str, reader: Situation) -> Bool {
  if mentions(sentence, ["I live", "my home"]) {
    mentions(sentence, ways_to_say_street(reader.street))
  } else if sentence.contains(" keep ") and not sentence.contains("keep sending") {
    mentions(sentence, ways_to_say_pet(reader.pet))
  } else if mentions(sentence, ["plagued by", "distracted by", "darkened by"]) {
    mentions(sentence, ways_to_say_trouble(reader.trouble))
  } else if mentions(sentence, ["who vexes me is", "my tormentor is", "my grief is"]) {
    mentions(sentence, ways_to_say_temper(reader.temper))
  } else if sentence.contains("I am") {
    mentions(sentence, ways_to_say_trade(reader.trade))
  } else {
    panic("nobody can tell what this is about: {sentence}")
  }
}

fn every_situation() -> List<Situation> {
  var all = List<Situation>()
  for street in Street.all {
    for trade in Trade.all {
      for pet in Pet.all {
        for trouble in Trouble.all {
          for temper in Temper.all { all.push(Situation { street, trade, pet, trouble, temper }) }
        }
      }
    }
  }

  all
}

test "every sentence that can be printed is true of just those whom its detail fits" {
  everyone = every_situation()
  printable = Set.of(everyone.flat_map(writer => Topic.all.flat_map(topic => [
    exact_detail(writer, topic),
    blurred_detail(writer, topic),
  ])))
  expect printable.size == 36

  for detail in printable {
    for lead in leads(detail.topic()) {
      sentence = "{lead} {phrase(detail)}."
      misled = everyone.first_where(reader => is_true_of(sentence, reader) != detail.fits(reader))
      expect misled.map(reader => (sentence, reader)) == none
    }
  }
}

test "the map and the address book call each fact what the letters call it" {
  for street in Street.all { expect street.label == ways_to_say_street(street)[0] }
  for pet in Pet.all { expect pet.label == ways_to_say_pet(pet)[0] }
  for trouble in Trouble.all {
    expect trouble.label.contains(ways_to_say_trouble(trouble)[0])
  }
}
