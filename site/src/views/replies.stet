// The letters that a column brings: follow-ups, complaints and cancellations.
import ../rules/advice { Outcome }
import ../rules/column { Column, Heir, Response }
import ../rules/town { House, Person, town_size }
import ../rules/tray { leavers }
import ../words/about
import ../words/cancellation { cancellation }
import ../words/complaint { complaint }
import ../words/follow_up { follow_up }
import ./portrait { Portrait, mood_after }

type Mail = follow_up(Response) | complaint(Heir) | cancellation(House)

// There's a pile for each kind of letter, in the order in which they're read.
fn piles(column: Column) -> List<List<Mail>> {
  [
    column.responses().map(response => Mail.follow_up(response)),
    column.heirs().map(heir => Mail.complaint(heir)),
    leavers(column, :gave_up).map(house => Mail.cancellation(house)),
  ]
}

// This draws no more than `most` letters from each pile.
pub view Replies(column: Column, most: Int = town_size) {
  for kind, pile in piles(column) key kind {
    for at, mail in pile[..min(most, pile.size)] key at {
      match mail {
        :follow_up(response) => <FollowUpLetter column={column} response={response}/>
        :complaint(heir) => <ComplaintLetter column={column} heir={heir}/>
        :cancellation(house) => <CancellationLetter column={column} house={house}/>
      }
    }
  }
}

// How many letters `Replies` leaves out.
pub fn unopened(column: Column, most: Int) -> Int {
  piles(column).sum(pile => max(0, pile.size - most))
}

view FollowUpLetter(column: Column, response: Response) {
  live letter = follow_up(column, response)
  live part = if response.house == column.draft.writer {
    "Really wrote it"
  } else {
    "Did not write it"
  }

  <Notepaper
    kind="follow-up"
    sender={response.person}
    mood={mood_after(response.outcome)}
    description="{@part}, and had {about.trouble_and_temper(response.person.situation)}"
    stamp={:outcome(response.outcome)}
    closing={@letter.closing}
    postscript={@letter.postscript}
  >
    <p>{@letter.opening}</p>
    <blockquote>{@letter.quotation}</blockquote>
    <p class="report">{@letter.report}</p>
  </Notepaper>
}

view ComplaintLetter(column: Column, heir: Heir) {
  live letter = complaint(column, heir)
  live passed = about.trouble_and_temper(column.town[heir.from].situation)

  <Notepaper
    kind="complaint"
    sender={column.town[heir.house]}
    mood={-1}
    description="Did not act, and was landed with {@passed}"
    stamp={:word("complaint")}
    closing={@letter.closing}
  >
    <p>{@letter.opening}</p>
    <blockquote>{@letter.quotation}</blockquote>
    <p>{@letter.report}</p>
  </Notepaper>
}

view CancellationLetter(column: Column, house: House) {
  live letter = cancellation(column, house)

  <Notepaper
    kind="cancellation"
    sender={column.town[house]}
    mood={-1}
    description="Gave up waiting"
    stamp={:word("cancelled")}
    closing={@letter.closing}
  >
    <p>"{@letter.reason} {@letter.notice}"</p>
  </Notepaper>
}

// An outcome has its own colour, and a word takes the colour of its kind of letter.
type Stamp = outcome(Outcome) | word(Text)

// The heading, the stamp and the closing of every letter. The children are its paragraphs.
view Notepaper(
  kind: Literal,
  sender: Person,
  mood: Int,
  description: Str,
  stamp: Stamp,
  closing: Str,
  postscript: Text? = none,
  children: view(),
) {
  <article class="sheet {kind}">
    <header>
      <Portrait person={sender} mood={mood}/>
      <div><h3>{sender.name()}</h3><small>{description}</small></div>
      match stamp {
        :outcome(outcome) => <span class="stamp outcome {outcome.name}">
          {about.outcome(outcome)}
        </span>
        :word(word) => <span class="stamp">{word}</span>
      }
    </header>
    children()
    <footer>
      if postscript is some(words) { <small>"P.S. {words}"</small> }
      <p class="closing">"{closing}, {sender.name()}"</p>
    </footer>
  </article>
}
