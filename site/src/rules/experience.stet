// What the follow-up letters have taught Aunt Prudence so far.
import ./advice { Counsel, Manner }
import ./column { Column }
import ./facts { Temper, Trouble }

pub data Experience {
  counsels: Set<(Counsel, Trouble)> = Set(),
  manners: Set<(Manner, Temper)> = Set(),
}

pub fn experience_of(columns: [Column]) -> Experience {
  // Nothing is said to have worked unless it would work again.
  claim every pair in result.counsels { pair.0.suits.has(pair.1) }
  claim every pair in result.manners { pair.0.suits.has(pair.1) }

  var seen = Experience {}
  for column in columns {
    for response in column.responses() {
      (reply, situation) = (column.draft.reply, response.person.situation)
      if response.outcome is :mended | :passed_on {
        seen.counsels.add((reply.counsel, situation.trouble))
      }

      if response.outcome is :mended | :unchanged {
        seen.manners.add((reply.manner, situation.temper))
      }
    }
  }

  seen
}

pub fn Experience.troubles_shifted_by(self, counsel: Counsel) -> List<Trouble> {
  Trouble.all.filter(trouble => @counsels.has((counsel, trouble)))
}

pub fn Experience.tempers_soothed_by(self, manner: Manner) -> List<Temper> {
  Temper.all.filter(temper => @manners.has((manner, temper)))
}
