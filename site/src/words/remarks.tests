// What each remark tells someone who reads it. As in stories.tests, the cues were judged by hand.
import ./phrases { mentions }

// These are found both in the advice and in the account of following it.
table manner_cue(manner: Manner) -> Str {
  :tea      => "over tea"
  :flattery => "flatter"
  :writing  => "in writing"
  :vicar    => "for the vicar"
}

pub fn manners_in(text: Str) -> List<Manner> {
  Manner.all.filter(manner => text.contains(manner_cue(manner)))
}

pub type Reception = well | badly

table reception_cues(manner: Manner, temper: Temper) -> (Reception, [Str; 2]) {
  :tea      | :proud     => (:badly, ["taken for pity", "an invalid"])
  :tea      | :timid     => (:well, ["a second cup", "was thanked"])
  :tea      | :forgetful => (:well, ["it had gone in", "which did it"])
  :tea      | :brazen    => (:badly, ["tea was weak", "lost the argument"])
  :flattery | :proud     => (:well, ["somebody noticed", "asked to go on"])
  :flattery | :timid     => (:badly, ["bolted in terror", "was begged"])
  :flattery | :forgetful => (:badly, ["recall the question", "whom we were talking about"])
  :flattery | :brazen    => (:well, ["was accepted", "was congratulated"])
  :writing  | :proud     => (:well, ["was appreciated", "handsome reply"])
  :writing  | :timid     => (:badly, ["caused a panic", "too frightening"])
  :writing  | :forgetful => (:well, ["taken to heart", "got through"])
  :writing  | :brazen    => (:badly, ["with voices", "marks out of ten"])
  :vicar    | :proud     => (:badly, ["never be forgiven", "less than a bishop"])
  :vicar    | :timid     => (:well, ["great comfort", "everybody’s hand"])
  :vicar    | :forgetful => (:badly, ["something else entirely", "was mistaken for"])
  :vicar    | :brazen    => (:well, ["one eyebrow", "was heeded"])
}

pub fn receptions_in(text: Str) -> List<(Manner, Temper, Reception)> {
  Manner.all.flat_map(manner => Temper.all.filter_map(temper => {
    (reception, cues) = reception_cues(manner, temper)
    if mentions(text, cues) { some((manner, temper, reception)) } else { none }
  }))
}

pub table who_asks_why(trouble: Trouble) -> Str {
  :lodger   => "my lodger"
  :sister   => "my sister"
  :ladder   => "my neighbour"
  :trombone => "my neighbour"
  :admirer  => "my admirer"
  :marrow   => "my rival"
}

// A cue for a trouble that's passed on comes just before the name of whoever has it now.
pub table remark_cues(trouble: Trouble, outcome: Outcome) -> List<Str> {
  :lodger   | :unchanged           => ["still neither pays", "still on the sofa"]
  :sister   | :unchanged           => ["remains in command", "told me to go to bed"]
  :ladder   | :unchanged           => ["still has the ladder", "and no ladder"]
  :trombone | :unchanged           => ["no less trombone", "back to his scales"]
  :admirer  | :unchanged           => ["verses continue", "had a sonnet"]
  :marrow   | :unchanged           => ["look at the marrow", "still at the fence"]
  :lodger   | :passed_on           => ["not paying rent to"]
  :sister   | :passed_on           => ["the sister of"]
  :ladder   | :passed_on           => ["borrowed one from"]
  :trombone | :passed_on           => ["practises under the window of"]
  :admirer  | :passed_on           => ["verses are now going to"]
  :marrow   | :passed_on           => ["attentions to the marrow of"]
  :lodger   | :exposed             => ["staying on, to get over"]
  :sister   | :exposed             => ["staying until I am sorry"]
  :ladder   | :exposed             => ["keeping the ladder"]
  :trombone | :exposed             => ["setting it to music"]
  :admirer  | :exposed             => ["taken as a declaration"]
  :marrow   | :exposed             => ["I am rattled"]
  _         | :mended or :worsened => []
}

// Each trouble and outcome that this could be a remark on.
pub fn remarks_in(text: Str) -> List<(Trouble, Outcome)> {
  Trouble.all
    .flat_map(trouble => Outcome.all.map(outcome => (trouble, outcome)))
    .filter(((trouble, outcome)) => mentions(text, remark_cues(trouble, outcome)))
}

pub table closing_cues(outcome: Outcome) -> [Str; 2] {
  :mended    => ["gratitude", "devoted"]
  :passed_on => ["guiltily", "relieved but uneasy"]
  :unchanged => ["as before", "no further"]
  :worsened  => ["coldly", "reduced"]
  :exposed   => ["behind the curtains", "everybody knows"]
}

pub table pet_cues(pet: Pet) -> List<Str> {
  :cat    => [" cat ", "paw mark"]
  :dog    => [" dog "]
  :parrot => [" parrot"]
  :hens   => [" hens ", "an egg"]
}

// Whether a follow-up's first sentence calls the column the answer to a letter that its reader
// sent.
pub fn takes_it_for_an_answer(opening: Str) -> Bool {
  (first, _) = opening.cut('.')
  first.contains("my letter") and first.contains("answer")
}

// Each of these says that the letter in print was the speaker's own, and that nobody knows it.
pub const unsuspected_cues: List<Str> = [
  "Nobody has guessed", "tutted with the rest", "see myself in print", "could not imagine",
  "am not suspected", "under a false name", "hold the stakes",
]

// These say that the speaker's letter was edited, and that it wasn't.
pub const edited_cues: List<Str> = ["took a pencil"]
pub const unedited_cues: List<Str> = ["left nothing out"]
