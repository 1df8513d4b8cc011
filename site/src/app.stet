import widgets/dialog
import widgets/tabs
import widgets/toasts
import ./office
import ./rules/game { Game }
import ./views/damage_notice { DamageNotice }
import ./views/editor { Editor }
import ./views/masthead { Masthead }
import ./views/morning_post { MorningPost }
import ./views/notebook { Notebook }
import ./views/postbag { Postbag }
import ./views/question
import ./views/scrapbook { Scrapbook }
import ./views/year_end { YearEnd }

// No handler throws out the scrapbook, or hands the column to the office boy, without a yes. Every
// question goes through `ask`, which doesn't count a yes that another tab has overtaken.
claim never uses dialog.confirm except [question.ask]
claim never uses Game.new except [office.begin_new_year, office.saved]
claim before office.begin_new_year() { question.ask returned true }
claim before Game.take_holiday(_, _, _) { question.ask returned true }

view Page() {
  <div id="top" class="office light">
    <Masthead/>
    <DamageNotice/>
    <tabs.Tabs
      id="places"
      aria-label="Places"
      items={office.Place.all}
      selected={office.place}
      on.select={office.go_to(value)}
    >
      view label(place) { {place.label} }
    </tabs.Tabs>
    <main id="main" tabindex="-1">
      // A new year has other people and columns, so every view starts afresh with it.
      <tabs.Panel id="places" key={office.year.seed}>
        match office.place {
          :desk => <Desk/>
          :scrapbook => <Scrapbook/>
          :notebook => <Notebook/>
        }
      </tabs.Panel>
    </main>
    <dialog.ConfirmDialog/>
    <toasts.ToastList/>
  </div>
}

view Desk() {
  if not office.desk.is_post_read and office.year.columns.last() is some(column) {
    <MorningPost column={column} key={column.week}/>
  } else if office.year.is_over() {
    <YearEnd/>
  } else if office.writer is some(house) {
    // If another tab changes the letter, what's being typed here mustn't run on into the new one.
    <Editor house={house} key={(office.year.week(), house)}/>
  } else {
    <Postbag/>
  }
}
