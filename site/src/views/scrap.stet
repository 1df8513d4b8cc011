// One column in the scrapbook, with Aunt Prudence's notes on who really acted.
import ../rules/advice { Outcome }
import ../rules/column { Column, Response }
import ../rules/town { House }
import ../words/about
import ./clipping { PrintedColumn }
import ./follow_up_letter { mood_after }
import ./portrait { Portrait }
import ./symbols { OutcomeIcon }

// The name of whoever is `followed` is underlined.
pub view Scrap(column: Column, followed: House?, on.open) {
  live writer = column.writers_response()
  live readers = column.mistaken_readers()

  <article class="scrap">
    <div class="pasted"><PrintedColumn column={column}/></div>
    if column.draft.is_by_office_boy { <p class="aside">"Cyril wrote this one. I was away."</p> }
    <div class="author">
      <Portrait person={@writer.person} mood={mood_after(@writer.outcome)}/>
      <p>
        "Really from "
        <Name column={column} response={@writer} followed={followed}/>": "
        <Verdict outcome={@writer.outcome}/>
      </p>
    </div>
    if @readers.is_empty() {
      <p class="also">"It fitted nobody else, so nobody acted."</p>
    } else {
      <p class="also">"Also acted on, in error, by {@readers.size}:"</p>
      <ul>
        for outcome in Outcome.all {
          alike = @readers.filter(reader => reader.outcome == outcome)
          if alike.is_empty() { continue }
          <li>
            <Verdict outcome={outcome}/>" — "
            for i, reader in alike {
              if i > 0 { ", " }
              <Name column={column} response={reader} followed={followed}/>
            }
          </li>
        }
      </ul>
    }
    <button class="link" aria-label="Read the replies to week {column.week}" on.click={on.open()}>
      "Read the replies"
    </button>
  </article>
}

view Verdict(outcome: Outcome) {
  <b class="outcome {outcome.name}"><OutcomeIcon outcome={outcome}/>" {about.outcome(outcome)}"</b>
}

view Name(column: Column, response: Response, followed: House?) {
  <span class="name" class.followed={followed == response.house}>{response.person.name()}</span>
  " (re: {response.person.situation.trouble.label}"
  if response.heir is some(heir) {
    ", gone to "
    <span class="name" class.followed={followed == heir}>{column.town[heir].name()}</span>
  }
  ")"
}
