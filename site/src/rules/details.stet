// What the blue pencil leaves of a letter, and whom that describes.
import ./facts { Bank, Calling, Circle, Coat, Pet, Situation, Skin, Street, Temper, Trade, Trouble }

// A letter has one sentence on each topic, in this order.
pub type Topic = street | trade | pet | trouble | temper

pub type Treatment = kept | blurred | cut

pub data Edits {
  street: Treatment = :kept,
  trade: Treatment = :kept,
  pet: Treatment = :kept,
  trouble: Treatment = :kept,
  temper: Treatment = :kept,
}

pub fn Edits.of(self, topic: Topic) -> Treatment {
  match topic {
    :street => @street
    :trade => @trade
    :pet => @pet
    :trouble => @trouble
    :temper => @temper
  }
}

pub fn Edits.set(edit self, topic: Topic, treatment: Treatment) {
  claim every other: Topic {
    @of(other) == if other == topic { treatment } else { (old self).of(other) }
  }

  match topic {
    :street => @street = treatment
    :trade => @trade = treatment
    :pet => @pet = treatment
    :trouble => @trouble = treatment
    :temper => @temper = treatment
  }
}

// One statement that can appear in print.
pub type Detail =
  | street(Street)
  | bank(Bank)
  | trade(Trade)
  | calling(Calling)
  | pet(Pet)
  | coat(Coat)
  | trouble(Trouble)
  | circle(Circle)
  | temper(Temper)
  | skin(Skin)

pub fn Detail.topic(self) -> Topic {
  match self {
    :street(_) | :bank(_) => :street
    :trade(_) | :calling(_) => :trade
    :pet(_) | :coat(_) => :pet
    :trouble(_) | :circle(_) => :trouble
    :temper(_) | :skin(_) => :temper
  }
}

pub fn exact_detail(situation: Situation, topic: Topic) -> Detail {
  claim result.topic() == topic

  match topic {
    :street => :street(situation.street)
    :trade => :trade(situation.trade)
    :pet => :pet(situation.pet)
    :trouble => :trouble(situation.trouble)
    :temper => :temper(situation.temper)
  }
}

pub fn blurred_detail(situation: Situation, topic: Topic) -> Detail {
  claim result.topic() == topic

  match topic {
    :street => :bank(situation.street.bank)
    :trade => :calling(situation.trade.calling)
    :pet => :coat(situation.pet.coat)
    :trouble => :circle(situation.trouble.circle)
    :temper => :skin(situation.temper.skin)
  }
}

pub fn Detail.fits(self, situation: Situation) -> Bool {
  // A detail fits just those who could have written it themselves.
  claim result == any topic: Topic {
    self == exact_detail(situation, topic) or self == blurred_detail(situation, topic)
  }

  match self {
    :street(street) => situation.street == street
    :bank(bank) => situation.street.bank == bank
    :trade(trade) => situation.trade == trade
    :calling(calling) => situation.trade.calling == calling
    :pet(pet) => situation.pet == pet
    :coat(coat) => situation.pet.coat == coat
    :trouble(trouble) => situation.trouble == trouble
    :circle(circle) => situation.trouble.circle == circle
    :temper(temper) => situation.temper == temper
    :skin(skin) => situation.temper.skin == skin
  }
}

pub fn all_fit(details: [Detail], situation: Situation) -> Bool {
  details.all(detail => detail.fits(situation))
}

fn detail_left(writer: Situation, edits: Edits, topic: Topic) -> Detail? {
  match edits.of(topic) {
    :kept => exact_detail(writer, topic)
    :blurred => blurred_detail(writer, topic)
    :cut => none
  }
}

pub fn printed_details(writer: Situation, edits: Edits) -> List<Detail> {
  // The paper never prints anything that's untrue of the writer.
  claim all_fit(result, writer)

  // A detail is in print exactly when the pencil has left it, so a cut one never slips through.
  claim every topic: Topic {
    result.has(exact_detail(writer, topic)) == (edits.of(topic) == :kept)
      and result.has(blurred_detail(writer, topic)) == (edits.of(topic) == :blurred)
  }

  Topic.all.filter_map(topic => detail_left(writer, edits, topic))
}

// The street that a letter is signed with. It's taken from the details and not from the writer, so
// a signature can't put back a street that was blurred or cut.
pub fn printed_street(details: [Detail]) -> Street? {
  claim if result is some(street) {
    details.has(:street(street))
  } else {
    every street: Street { not details.has(:street(street)) }
  }

  // Nobody takes a letter for their own that's signed from another street.
  claim if result is some(street) {
    every reader: Situation {
      if all_fit(details, reader) { reader.street == street }
    }
  }

  for detail in details {
    if detail is :street(street) { return street }
  }

  none
}

pub proof fn signs_just_a_kept_street(writer: Situation, edits: Edits) {
  claim printed_street(printed_details(writer, edits))
    == if edits.street == :kept { some(writer.street) } else { none }
}

// The other claims about who a column fits all lean on `all_fit`. This one says what that comes to,
// straight from the pencil's marks and two people's facts.
pub proof fn fits_those_alike(writer: Situation, edits: Edits, reader: Situation) {
  spec (a, b) = (writer, reader)
  claim all_fit(printed_details(writer, edits), reader)
    == (is_alike(edits.street, a.street == b.street, a.street.bank == b.street.bank)
      and is_alike(edits.trade, a.trade == b.trade, a.trade.calling == b.trade.calling)
      and is_alike(edits.pet, a.pet == b.pet, a.pet.coat == b.pet.coat)
      and is_alike(edits.trouble, a.trouble == b.trouble, a.trouble.circle == b.trouble.circle)
      and is_alike(edits.temper, a.temper == b.temper, a.temper.skin == b.temper.skin))
}

spec fn is_alike(treatment: Treatment, is_same_fact: Bool, is_same_group: Bool) -> Bool {
  match treatment {
    :kept => is_same_fact
    :blurred => is_same_group
    :cut => true
  }
}
