import random
import ./advice { Reply }
import ./column { Draft, publish }
import ./details { Edits }
import ./samples { all_cut, only_baker, sample_column, sample_town }

test "only what has been seen to work is remembered" {
  few = experience_of([sample_column(only_baker)])
  expect few.troubles_shifted_by(:bill) == [:lodger] and few.troubles_shifted_by(:locks) == []
  expect few.tempers_soothed_by(:flattery) == [:proud]
  expect experience_of([sample_column(all_cut)]).tempers_soothed_by(:flattery) == [:proud, :brazen]
}

test "a trouble that's passed on shows that the counsel worked, and not the manner" {
  var rng = random.new(1)
  draft = Draft {
    writer: 0,
    edits: Edits { pet: :blurred, temper: :blurred },
    reply: Reply { counsel: :bill, manner: :writing },
  }

  var people = sample_town()
  people[0].situation.temper = :timid
  seen = experience_of([publish(1, people, draft, edit rng)])
  expect seen.troubles_shifted_by(:bill) == [:lodger] and seen.manners.size == 0
}

test "a trouble that's no better shows that the manner worked, and not the counsel" {
  var rng = random.new(1)
  draft = Draft {
    writer: 0,
    edits: only_baker,
    reply: Reply { counsel: :mimicry, manner: :writing },
  }

  seen = experience_of([publish(1, sample_town(), draft, edit rng)])
  expect seen.tempers_soothed_by(:writing) == [:proud] and seen.counsels.size == 0
}

test "an exposure teaches nothing" {
  expect experience_of([sample_column(Edits {})]) == Experience {}
}
