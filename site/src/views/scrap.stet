// One column in the scrapbook, with Aunt Prudence's notes on who really acted.
import ../rules/advice { Outcome }
import ../rules/column { Column }
import ../rules/town { House }
import ../words/about
import ../words/notes { Piece, note_on_mistakes, note_on_writer, notes_on_readers, notes_on_tray }
import ./clipping { PrintedColumn }
import ./portrait { Portrait, mood_after }
import ./symbols { OutcomeIcon }

// The name of whoever is `followed` is underlined.
pub view Scrap(column: Column, followed: House?, on.open) {
  live writer = column.writers_response()
  live on_readers = notes_on_readers(column)

  <article class="scrap">
    <div class="pasted"><PrintedColumn column={column}/></div>
    if column.draft.is_by_office_boy { <p class="aside">"Cyril wrote this one. I was away."</p> }
    <div class="author">
      <Portrait person={@writer.person} mood={mood_after(@writer.outcome)}/>
      <p><Note column={column} pieces={note_on_writer(column)} followed={followed}/></p>
    </div>
    <p class="also">{note_on_mistakes(column)}</p>
    if not @on_readers.is_empty() {
      <ul>
        for i, note in @on_readers key i {
          <li><Note column={column} pieces={note} followed={followed}/></li>
        }
      </ul>
    }
    for i, note in notes_on_tray(column) key i {
      <p class="on-tray"><Note column={column} pieces={note} followed={followed}/></p>
    }
    <button class="link" aria-label="Read the replies to week {column.week}" on.click={on.open()}>
      "Read the replies"
    </button>
  </article>
}

view Verdict(outcome: Outcome) {
  <b class="outcome {outcome.name}"><OutcomeIcon outcome={outcome}/>" {about.outcome(outcome)}"</b>
}

view Note(column: Column, pieces: [Piece], followed: House?) {
  for i, piece in pieces key i {
    match piece {
      :words(text) => "{text}"
      :name(house) => <span class="name" class.followed={followed == house}>
        {column.town[house].name()}
      </span>
      :verdict(outcome) => <Verdict outcome={outcome}/>
    }
  }
}
