// What Aunt Prudence can advise, and what comes of it.
import ./facts { Situation, Temper, Trouble }

// What to do about a trouble.
pub table Counsel | sentence: Str                       | suits: [Trouble; 2] {
  bill            | "Present them with a bill."         | [:lodger, :ladder]
  locks           | "Change the locks."                 | [:lodger, :marrow]
  cake            | "Bake them a cake."                 | [:trombone, :marrow]
  job             | "Find them something useful to do." | [:sister, :trombone]
  seaside         | "Go to the seaside until Thursday." | [:sister, :admirer]
  mimicry         | "Do just as they do, only more so." | [:ladder, :admirer]
}

// How to explain oneself afterwards.
pub table Manner | sentence: Str                                  | suits: [Temper; 2] {
  tea            | "If they ask why, tell them gently, over tea." | [:timid, :forgetful]
  flattery       | "If they ask why, flatter them shamelessly."   | [:proud, :brazen]
  writing        | "If they ask why, put it in writing."          | [:proud, :forgetful]
  vicar          | "If they ask why, send for the vicar."         | [:timid, :brazen]
}

// No advice suits the whole of a blurred group, so blurring a trouble or a temper is never free.
claim every counsel: Counsel { counsel.suits[0].circle != counsel.suits[1].circle }
claim every manner: Manner { manner.suits[0].skin != manner.suits[1].skin }

// Every letter has an answer that would mend it.
claim every situation: Situation {
  any counsel: Counsel {
    any manner: Manner { outcome_of(counsel, manner, situation) == :mended }
  }
}

// Readers quote the player's own words with the rest, but act on the counsel and the manner.
pub data Reply { counsel: Counsel, manner: Manner, own_words: Text = "" }

pub fn Reply.text(self) -> Text {
  claim result
    == @counsel.sentence
      + " "
      + @manner.sentence
      + (if @own_words == "" { "" } else { " " + @own_words })

  advice = "{@counsel.sentence} {@manner.sentence}"
  if @own_words.is_empty() { advice } else { "{advice} {@own_words}" }
}

// A trouble that's passed on has left one house and gone to another.
pub type Outcome = mended | passed_on | unchanged | worsened | exposed

pub fn outcome_of(counsel: Counsel, manner: Manner, situation: Situation) -> Outcome {
  // The counsel decides whether the trouble goes, and the manner whether anyone suffers for it.
  claim (result is :mended | :passed_on) == counsel.suits.has(situation.trouble)
  claim (result is :mended | :unchanged) == manner.suits.has(situation.temper)
  claim result != :exposed

  outcome_by_fit(counsel.suits.has(situation.trouble), manner.suits.has(situation.temper))
}

table outcome_by_fit(does_counsel_suit: Bool, does_manner_suit: Bool) -> Outcome {
  true  | true  => :mended
  true  | false => :passed_on
  false | true  => :unchanged
  false | false => :worsened
}

pub fn Outcome.ends_trouble(self) -> Bool { self is :mended | :passed_on }
