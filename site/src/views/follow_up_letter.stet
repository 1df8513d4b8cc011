// A letter from someone who took a column personally.
import ../rules/advice { Outcome }
import ../rules/column { Column, Response }
import ../words/about
import ../words/follow_up { follow_up }
import ./portrait { Portrait }

pub table mood_after(outcome: Outcome) -> Int {
  :mended                  => 1
  :passed_on or :unchanged => 0
  :worsened or :exposed    => -1
}

pub view FollowUpLetter(column: Column, response: Response) {
  live letter = follow_up(column, response)
  live part = if response.house == column.draft.writer {
    "Really wrote it"
  } else {
    "Did not write it"
  }

  <article class="sheet follow-up">
    <header>
      <Portrait person={response.person} mood={mood_after(response.outcome)}/>
      <div>
        <h3>{response.person.name()}</h3>
        <small>"{@part}, and had {about.trouble_and_temper(response.person.situation)}"</small>
      </div>
      <span class="stamp outcome {response.outcome.name}">{about.outcome(response.outcome)}</span>
    </header>
    <p>{@letter.opening}</p>
    <blockquote>{@letter.quotation}</blockquote>
    <p class="report">{@letter.report}</p>
    <footer>
      <small>"P.S. {@letter.postscript}"</small>
      <p class="closing">"{@letter.closing}, {response.person.name()}"</p>
    </footer>
  </article>
}
