// What each story tells someone who reads it. The cues were picked and judged by hand, without
// looking at which counsel suits which trouble. A new ending needs a cue here.
import ../rules/advice { Outcome }
import ./phrases { mentions }

// These are found both in the advice and in the account of following it.
table counsel_cues(counsel: Counsel) -> List<Str> {
  :bill    => ["a bill"]
  :locks   => ["the locks"]
  :cake    => ["a cake"]
  :job     => ["useful to do", "the roof", "jumble", "gutters", "crows", "magazine", "committee"]
  :seaside => ["to the seaside"]
  :mimicry => ["as they do", "like my lodger", "as she does", "I borrowed", "played it back", "stanzas of my own", "as he does"]
}

pub fn counsels_in(text: Str) -> List<Counsel> {
  Counsel.all.filter(counsel => mentions(text, counsel_cues(counsel)))
}

table ending_cues(trouble: Trouble, counsel: Counsel) -> (Outcome, List<Str>) {
  :lodger   | :bill    => (:mended, ["paid in full", "gone to sea", "bought a house"])
  :lodger   | :locks   => (:mended, ["left the district", "fortune in Canada", "sent the rent"])
  :lodger   | :cake    => (:worsened, ["meals are included", "my address on"])
  :lodger   | :job     => (:worsened, ["into my bedroom", "must not be moved"])
  :lodger   | :seaside => (:worsened, ["let my room", "thought to be the lodger"])
  :lodger   | :mimicry => (:worsened, ["gas has been cut off", "brother is coming"])
  :sister   | :bill    => (:worsened, ["presented me with hers", "taken over the accounts"])
  :sister   | :locks   => (:worsened, ["I who must knock", "has both keys"])
  :sister   | :cake    => (:worsened, ["until I improve", "cancelled her ticket"])
  :sister   | :job     => (:mended, ["sit where I like", "caught the 9.14", "needed elsewhere"])
  :sister   | :seaside => (:mended, ["she has gone home", "she has left", "cousin in Leeds"])
  :sister   | :mimicry => (:worsened, ["rest of her luggage", "never looked so well"])
  :ladder   | :bill    => (:mended, ["back by nightfall", "has returned it", "brought it back"])
  :ladder   | :locks   => (:worsened, ["shut myself out", "borrow the old locks"])
  :ladder   | :cake    => (:worsened, ["borrowed the tin", "do not count ladders"])
  :ladder   | :job     => (:worsened, ["back for my bucket", "belong to the chapel"])
  :ladder   | :seaside => (:worsened, ["borrowed the bed", "taken my hose"])
  :ladder   | :mimicry => (:mended, ["my ladder is home", "I have my ladder", "ladder came back"])
  :trombone | :bill    => (:worsened, ["giving lessons", "paid for the nights"])
  :trombone | :locks   => (:worsened, ["plays louder", "plays all night"])
  :trombone | :cake    => (:mended, ["taken up stamps", "chosen chewing", "which is silent"])
  :trombone | :job     => (:mended, ["I have slept", "a lighthouse", "too tired to blow"])
  :trombone | :seaside => (:worsened, ["rest of the band", "not stopped welcoming"])
  :trombone | :mimicry => (:worsened, ["doubled the rehearsals", "for a festival"])
  :admirer  | :bill    => (:worsened, ["a year in advance", "writes daily"])
  :admirer  | :locks   => (:worsened, ["twelve volumes", "down the chimney"])
  :admirer  | :cake    => (:worsened, ["hall has been booked", "Ode to the cake"])
  :admirer  | :job     => (:worsened, ["have a circulation", "being serialised"])
  :admirer  | :seaside => (:mended, ["verses have stopped", "been replaced", "not been a line"])
  :admirer  | :mimicry => (:mended, ["it is over", "has apologised", "ever do it again"])
  :marrow   | :bill    => (:worsened, ["a shareholder", "season ticket"])
  :marrow   | :locks   => (:mended, ["has given up", "and withdrawn", "watered his own"])
  :marrow   | :cake    => (:mended, ["lost all wish", "leave me in peace", "turned to dahlias"])
  :marrow   | :job     => (:worsened, ["to be the judge", "wrong shape"])
  :marrow   | :seaside => (:worsened, ["been got at", "prefers him"])
  :marrow   | :mimicry => (:worsened, ["bound over", "brought a spoon"])
}

// Each trouble, counsel and outcome that this could be the end of a story about.
pub fn stories_ending(ending: Str) -> List<(Trouble, Counsel, Outcome)> {
  Trouble.all.flat_map(trouble => Counsel.all.filter_map(counsel => {
    (outcome, cues) = ending_cues(trouble, counsel)
    if mentions(ending, cues) { some((trouble, counsel, outcome)) } else { none }
  }))
}
