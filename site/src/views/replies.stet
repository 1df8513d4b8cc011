// The letters that a column brings.
import ../rules/advice { Outcome }
import ../rules/column { Column, Heir, Response }
import ../rules/town { House, town_size }
import ../rules/tray { leavers }
import ../words/about
import ../words/cancellation { cancellation }
import ../words/complaint { complaint }
import ../words/follow_up { follow_up }
import ./portrait { Portrait, mood_after }

// This draws no more than `most` letters of each kind.
pub view Replies(column: Column, most: Int = town_size) {
  for i, response in column.responses() {
    if i < most { <FollowUpLetter column={column} response={response}/> }
  }
  for i, heir in column.heirs() {
    if i < most { <ComplaintLetter column={column} heir={heir}/> }
  }
  for i, house in leavers(column, :gave_up) key house {
    if i < most { <CancellationLetter column={column} house={house}/> }
  }
}

// How many letters `Replies` leaves out.
pub fn unopened(column: Column, most: Int) -> Int {
  [column.responses().size, column.heirs().size, leavers(column, :gave_up).size].sum(
    size => max(0, size - most)
  )
}

view FollowUpLetter(column: Column, response: Response) {
  live letter = follow_up(column, response)
  live part = if response.house == column.draft.writer {
    "Really wrote it"
  } else {
    "Did not write it"
  }

  <article class="sheet follow-up">
    <header>
      <Portrait person={response.person} mood={mood_after(response.outcome)}/>
      <div>
        <h3>{response.person.name()}</h3>
        <small>"{@part}, and had {about.trouble_and_temper(response.person.situation)}"</small>
      </div>
      <span class="stamp outcome {response.outcome.name}">{about.outcome(response.outcome)}</span>
    </header>
    <p>{@letter.opening}</p>
    <blockquote>{@letter.quotation}</blockquote>
    <p class="report">{@letter.report}</p>
    <footer>
      <small>"P.S. {@letter.postscript}"</small>
      <p class="closing">"{@letter.closing}, {response.person.name()}"</p>
    </footer>
  </article>
}

view ComplaintLetter(column: Column, heir: Heir) {
  live letter = complaint(column, heir)
  live person = column.town[heir.house]
  live passed = about.trouble_and_temper(column.town[heir.from].situation)

  <article class="sheet complaint">
    <header>
      <Portrait person={@person} mood={-1}/>
      <div>
        <h3>{@person.name()}</h3><small>"Did not act, and was landed with {@passed}"</small>
      </div>
      <span class="stamp outcome passed_on">"complaint"</span>
    </header>
    <p>{@letter.opening}</p>
    <blockquote>{@letter.quotation}</blockquote>
    <p>{@letter.report}</p>
    <footer><p class="closing">"{@letter.closing}, {@person.name()}"</p></footer>
  </article>
}

view CancellationLetter(column: Column, house: House) {
  live letter = cancellation(column, house)
  live person = column.town[house]

  <article class="sheet cancellation">
    <header>
      <Portrait person={@person} mood={-1}/>
      <div><h3>{@person.name()}</h3><small>"Gave up waiting"</small></div>
      <span class="stamp">"cancelled"</span>
    </header>
    <p>"{@letter.reason} {@letter.notice}"</p>
    <footer><p class="closing">"{@letter.closing}, {@person.name()}"</p></footer>
  </article>
}
