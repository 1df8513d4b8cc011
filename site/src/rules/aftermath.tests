import random
import ./details { Edits }
import ./samples { only_baker, sample_column }

test "each outcome leaves its mark on the town" {
  column = sample_column(only_baker)
  var rng = random.new(2)
  after = town_after(column, edit rng)
  expect after[..4].map(person => person.spirits) == [1, 0, 0, -1]
  expect after[..4].map(person => person.is_trouble_known) == [false, false, true, true]
  expect after[0].situation.trouble != :lodger and after[1].situation.trouble != :lodger

  heir = after[column.response_of(1)?.heir else panic("the lodger went nowhere")]
  expect (heir.situation.trouble, heir.situation.temper) == (:lodger, :timid)
  expect heir.spirits == -1 and heir.is_trouble_known
}

test "an exposed writer keeps the trouble, however good the advice was" {
  var rng = random.new(2)
  writer = town_after(sample_column(Edits {}), edit rng)[0]
  expect (writer.situation.trouble, writer.spirits) == (:lodger, -2)
}
