import random
import ./advice { Reply }
import ./column { Draft, publish }
import ./samples { only_baker, sample_town }

// The four bakers act. Mrs Crumb is the writer, and Mr Spragg, in house 3, is made worse.
test "the postbag counts before a column, and what the column did only after it" {
  var rng = random.new(1)
  draft = Draft { writer: 0, edits: only_baker, reply: Reply { counsel: :bill, manner: :flattery } }
  column = publish(7, sample_town(), draft, edit rng, passed_over: [2])
  bakers: List<House> = [0, 1, 2, 3]
  written = Past { has_written: true }
  acted = Past { ..written, last_acted: 7 }
  expect bakers.map(house => past_before_column(column, house))
    == [written, Past {}, written, Past {}]
  expect bakers.map(house => past_after_column(column, house))
    == [acted, acted, acted, Past { ..acted, has_suffered: true }]
}
