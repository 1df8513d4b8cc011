// The people of Little Tattling, who are made up from a seed.
import random { Rng }
import unicode
import ./facts { Pet, Situation, Street, Temper, Trade, Trouble }
import ./past { Past }

pub const houses_per_street = 10
pub const town_size = 40

// The last Aunt Prudence left notes on this many people.
const inherited_notes = 12

// A person is known by their house. The houses are counted along each street in turn.
pub type House = Int where 0 <= it < town_size

pub table Title | label: Str {
  mr            | "Mr"
  mrs           | "Mrs"
  miss          | "Miss"
}

pub data Person {
  title: Title,
  surname: Text,
  // The portrait is drawn from this number.
  looks: Int,
  situation: Situation,
  // This rises when advice mends a trouble, and falls when it does harm.
  spirits: Int = 0,
  // Whether Aunt Prudence has been told of the present trouble.
  is_trouble_known: Bool = false,
  // This stops at the end of last week. past.stet has the later moments of this one.
  past: Past = Past {},
}

pub type Town = List<Person> where it.size == town_size

const surnames: List<Text> = [
  "Ablewhite", "Applejohn", "Bagshot", "Bellwether", "Blenkin", "Bramble", "Catchpole", "Chudley",
  "Cobbold", "Crumb", "Dabney", "Dimmock", "Eames", "Entwistle", "Fanshawe", "Fothergill",
  "Gammage", "Gosling", "Haddock", "Huckaby", "Inchbald", "Jellicoe", "Kettleby", "Larkspur",
  "Lovibond", "Mossop", "Mudge", "Nettleship", "Oddie", "Okafor", "Pargeter", "Pinnock", "Quill",
  "Rumbold", "Sandhu", "Spragg", "Thring", "Tuppen", "Umpleby", "Varley", "Wimbush", "Yardley",
]

pub fn Person.name(self) -> Text {
  title = if @situation.trade == :doctor { "Dr" } else { @title.label }
  "{title} {@surname}"
}

pub fn Person.is_man(self) -> Bool { @title == :mr }

// The townspeople's surnames that are in this text, in either case, with no other letter touching.
pub fn surnames_in(text: Str, town: Town) -> List<Text> {
  words = unicode.split_where(text, c => not unicode.is_letter(c))
  town
    .map(person => person.surname)
    .filter(surname => words.any(word => unicode.equals_no_case(word, surname)))
}

pub fn house_number(house: House) -> Int { house % houses_per_street + 1 }

pub fn houses() -> List<House> { List.filled_by(town_size, house => House(house)) }

pub fn pick<T: Copy>(edit rng: Rng, choices: [T]) -> T {
  require not choices.is_empty()
  claim choices.has(result)

  choices[rng.below(choices.size)]
}

// Gives each house one of `choices`, in shares that are as equal as they can be.
fn deal<T: Copy>(edit rng: Rng, choices: [T]) -> List<T> {
  var dealt = List.filled_by(town_size, house => choices[house % choices.size])
  rng.shuffle(edit dealt)
  dealt
}

pub fn generate(edit rng: Rng) -> Town {
  names = rng.sample(surnames, town_size)
  trades = deal(edit rng, Trade.all)
  pets = deal(edit rng, Pet.all)
  troubles = deal(edit rng, Trouble.all)
  tempers = deal(edit rng, Temper.all)
  known = rng.sample(houses(), inherited_notes)

  houses().map(house => Person {
    title: pick(edit rng, [Title.mr, :mr, :mrs, :miss]),
    surname: names[house],
    looks: rng.below(1_000_000),
    situation: Situation {
      street: Street.all[house / houses_per_street],
      trade: trades[house],
      pet: pets[house],
      trouble: troubles[house],
      temper: tempers[house],
    },
    is_trouble_known: known.has(house),
  })
}
