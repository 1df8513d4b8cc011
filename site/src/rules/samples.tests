// A small, fixed town for tests whose answers are worked out by hand, and whole years of play.
import random
import ./advice { Counsel, Manner, Reply }
import ./column { Column, Draft, publish }
import ./details { Edits, Topic, Treatment }
import ./facts { Situation }
import ./town { Person, Town, pick }
import ./year { Year }

pub const all_cut = Edits { street: :cut, trade: :cut, pet: :cut, trouble: :cut, temper: :cut }

// Mrs Crumb, Mr Mudge, Miss Quill and Mr Spragg are bakers in houses 0 to 3. The other 36 people
// are all alike, and have nothing in common with Mrs Crumb.
pub fn sample_town() -> Town {
  crumb = Situation {
    street: :mill_lane,
    trade: :baker,
    pet: :cat,
    trouble: :lodger,
    temper: :proud,
  }

  other = Situation {
    street: :goose_green,
    trade: :potter,
    pet: :hens,
    trouble: :marrow,
    temper: :brazen,
  }

  bakers: List<Person> = [
    Person { title: :mrs, surname: "Crumb", looks: 0, situation: crumb },
    Person {
      title: :mr,
      surname: "Mudge",
      looks: 0,
      situation: Situation { ..crumb, pet: :dog, temper: :timid },
    },
    Person {
      title: :miss,
      surname: "Quill",
      looks: 0,
      situation: Situation { ..crumb, pet: :hens, trouble: :sister },
    },
    Person {
      title: :mr,
      surname: "Spragg",
      looks: 0,
      situation: Situation { ..crumb, pet: :parrot, trouble: :trombone, temper: :timid },
    },
  ]
  bakers + List.filled(36, Person { title: :mr, surname: "Other", looks: 0, situation: other })
}

// Answers Mrs Crumb with a bill and flattery, which suit her proud lodger.
pub fn sample_column(edits: Edits, own_words: Str = "") -> Column {
  var rng = random.new(1)
  reply = Reply { counsel: :bill, manner: :flattery, own_words }
  publish(1, sample_town(), Draft { writer: 0, edits, reply }, edit rng)
}

pub const only_baker = Edits { ..all_cut, trade: :kept }

// A year in which every choice is made at random.
pub fn a_year_of_play(seed: Int) -> Year { a_year_of(Treatment.all, seed) }

// That year, and one in which so much is cut that people act again and again, and may be back in
// the postbag while they're still in the tray.
pub fn quiet_and_busy_years(seed: Int) -> List<Year> {
  [a_year_of_play(seed), a_year_of([:blurred, :cut, :cut, :cut], seed)]
}

fn a_year_of(treatments: [Treatment], seed: Int) -> Year {
  var rng = random.new(seed), year = Year(seed)
  while not year.is_over() {
    var edits = Edits {}
    for topic in Topic.all { edits.set(topic, pick(edit rng, treatments)) }
    reply = Reply { counsel: pick(edit rng, Counsel.all), manner: pick(edit rng, Manner.all) }
    writer = pick(edit rng, year.postbag.sorted())
    draft = Draft { writer, edits, reply, fills_tray: true }
    if not year.print(draft) { panic("a waiting letter was refused") }
  }

  year
}
