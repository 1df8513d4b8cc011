// The desk while a letter is being edited and answered.
import ../office
import ../rules/details { printed_details }
import ../rules/forecast { forecast }
import ../rules/pending { reached_in_tray }
import ../rules/sales { worth_of_details }
import ../rules/town { House, surnames_in }
import ../words/about
import ../words/letter { letter_from }
import ./blue_pencil { MarkedLetter }
import ./clipping { Clipping }
import ./composer { Composer }
import ./marks { forecast_marks }
import ./outlook { Outlook }
import ./pending_tray { PendingTray }
import ./question
import ./town_map { TownMap, TroubleLegend }

pub view Editor(house: House) {
  live writer = office.year.town[house]
  live letter = letter_from(@writer, office.year.week())
  live details = printed_details(@writer.situation, office.work.edits)
  live foreseen = forecast(office.year.town, house, @details)
  live marks = forecast_marks(house, @foreseen)
  live reached = reached_in_tray(office.year, house, @details)
  live names = surnames_in(office.work.own_words, office.year.town)

  action send() {
    skip if running

    issue = office.year.next_issue()
    draft = office.work.draft(house) else return
    if @foreseen.cover() == :blown {
      is_meant = await question.ask(
        "Expose {@writer.name()}?",
        detail: "These details fit nobody else, so the whole town will know who wrote.",
        accept: "Print it anyway",
        decline: "Keep editing",
        is_destructive: true,
      )
      if not is_meant { return }
    }

    office.send_to_press(issue, draft)
  }

  <div class="spread">
    <section class="sheet step">
      <header>
        <h2>"1. Take out what would give the writer away"</h2>
        <button class="link" on.click={office.open_postbag()}>"Put it back"</button>
      </header>
      <MarkedLetter writer={@writer} letter={@letter} edits={office.work.edits}/>
      <Outlook town={office.year.town} writer={@writer.name()} forecast={@foreseen}/>
      if office.pending.any(pending => pending.house != house) {
        <p class="reach" class.missed={@reached.is_empty()} role="status">
          if @reached.is_empty() {
            "This reaches nobody else in the tray."
          } else {
            "In the tray, this reaches " <b>{about.names(office.year.town, @reached)}</b> "."
          }
        </p>
      }
      <p class="worth">
        "Detail sells papers. What’s left is worth "
        <b>"{worth_of_details(office.work.edits)} copies"</b>
        ", unless it exposes the writer."
      </p>
    </section>
    <PendingTray/>
    <aside>
      <TownMap
        town={office.year.town}
        week={office.year.week()}
        marks={@marks}
        tray={office.year.tray}
      >
        <TroubleLegend caption="Gold houses will think the letter is about them. Those with a “?” might."/>
      </TownMap>
    </aside>
    <section class="sheet step">
      <h2>"2. Compose your reply"</h2>
      <Composer situation={@writer.situation} names={@names}/>
    </section>
    <section class="sheet step">
      <h2>"3. Read the proof"</h2>
      <Clipping
        week={office.year.week()}
        letter={@letter}
        details={@details}
        reply={office.work.draft(house)?.reply}
      />
      <button
        class="primary press"
        disabled={office.work.draft(house) is none or not @names.is_empty()}
        on.click={send()}
      >
        "Send to press"
      </button>
    </section>
  </div>
}
