// A column as it appears in the Gazette.
import ../rules/advice { Reply }
import ../rules/column { Column }
import ../rules/details { Detail, printed_street }
import ../words/calendar { date_of }
import ../words/letter { Letter, letter_from }

pub view PrintedColumn(column: Column) {
  <Clipping
    week={column.week}
    letter={letter_from(column.writer(), column.week)}
    details={column.details}
    reply={column.draft.reply}
  />
}

// A proof may not have its reply yet.
pub view Clipping(week: Int, letter: Letter, details: [Detail], reply: Reply?) {
  <div class="clipping">
    <header><span>"Dear Aunt Prudence"</span><small>{date_of(week)}</small></header>
    <p>
      <span class="printed-letter">{letter.body(details)}</span>" "
      <span class="pen-name signed">
        "— {letter.pen_name}"
        if printed_street(details) is some(street) {
          ", " <span class="of-street">"of {street.label}"</span>
        }
      </span>
    </p>
    <p class="answer">
      <span class="pen-name">"Prudence says: "</span>
      if reply is some(written) {
        <b class="printed-reply">{written.text()}</b>
      } else {
        <i>"Choose what they should do, and how they should explain it."</i>
      }
    </p>
  </div>
}
