// This week's letters, of which the player answers one.
import ../office
import ../rules/details { Edits, printed_details }
import ../rules/town { House, Person }
import ../words/about
import ../words/letter { letter_from }
import ../words/phrases { phrase }
import ./holiday { Holiday }
import ./marks { postbag_marks }
import ./pending_tray { PendingTray }
import ./portrait { Portrait }
import ./town_map { TownMap, TroubleLegend }

pub view Postbag() {
  live marks = postbag_marks(office.year.postbag)
  live waiting = office.pending.size

  <div class="spread">
    <div class="papers">
      <header class="lead-in">
        <h2>"Choose a letter to answer"</h2>
        if office.year.week() == 1 {
          <p>
            "You are Aunt Prudence. Print too much of a letter, and its writer is exposed. Print too "
            "little, and half the town will think it’s about them, and do exactly as you say."
          </p>
        }
        if @waiting > 0 {
          <button class="link to-tray" on.click={Window.scroll_to("tray")}>
            "{@waiting} waiting in the pending tray, below"
          </button>
        }
      </header>
      for house in office.year.postbag {
        <WaitingLetter house={house} writer={office.year.town[house]} week={office.year.week()}/>
      }
      <PendingTray/>
      <Holiday/>
    </div>
    <aside>
      <TownMap
        town={office.year.town}
        week={office.year.week()}
        marks={@marks}
        tray={office.year.tray}
      >
        <TroubleLegend caption="Pins mark the troubles that you know of. Point at a house to see who lives there."/>
      </TownMap>
    </aside>
  </div>
}

view WaitingLetter(house: House, writer: Person, week: Int) {
  live body = letter_from(writer, week).body(printed_details(writer.situation, Edits {}))
  live trouble = Text(phrase(:trouble(writer.situation.trouble)))

  <article class="sheet waiting">
    (before, after) = @body.cut_text(@trouble)
    <p class="typed">"Dear Aunt Prudence, {before}"<b>{@trouble}</b>{after else ""}</p>
    <footer>
      <Portrait person={writer} mood={-1}/>
      <p><strong>{writer.name()}</strong><small>{about.address(writer, house)}</small></p>
      if office.work_on(house).is_begun() { <span class="begun">"Begun"</span> }
      <button
        class="primary"
        aria-label="Answer {writer.name()}"
        on.click={office.take_letter(house)}
      >
        "Answer"
      </button>
    </footer>
  </article>
}
