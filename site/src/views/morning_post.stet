// The results of last week's column, as they arrive in the post.
import ../office
import ../rules/column { Column }
import ../rules/sales { change_in_circulation, entries, net_copies }
import ../rules/town { town_size }
import ../rules/tray { leavers }
import ../words/about
import ../words/headline { headline }
import ../words/numbers { with_sign }
import ./clipping { PrintedColumn }
import ./marks { column_marks }
import ./replies { Replies, unopened }
import ./town_map { OutcomeLegend, TownMap }

// This many letters of each kind are open to begin with.
const opened_at_first = 5

pub view MorningPost(column: Column) {
  var is_all_open = false
  live opened = if @is_all_open { town_size } else { opened_at_first }
  live more = unopened(column, @opened)

  <div class="spread">
    <div class="papers">
      <header class="lead-in">
        <h2>{headline(column)}</h2>
        <button class="quiet" on.click={office.open_postbag()}>"Next"</button>
      </header>
      <section class="sheet summary">
        <PrintedColumn column={column}/><Sales column={column}/>
      </section>
    </div>
    <aside>
      <TownMap town={office.year.town} week={office.year.week()} marks={column_marks(column)}>
        <OutcomeLegend/>
      </TownMap>
    </aside>
    <div class="papers">
      <Replies column={column} most={@opened}/>
      if @more > 0 {
        <button class="quiet" on.click={@is_all_open = true}>
          "Open {@more.with_noun("more letter", "more letters")}"
        </button>
      }
      <button class="onward" on.click={office.open_postbag()}>
        if office.year.is_over() {
          "On to the year’s reckoning"
        } else {
          "On to this week’s letters"
        }
      </button>
    </div>
  </div>
}

view Sales(column: Column) {
  live change = change_in_circulation(office.year.columns, column.week)
  live spared = @change - net_copies(column)

  <dl class="sales">
    for entry in entries(column) {
      <div>
        <dt>
          {entry.reason.label} if entry.count > 1 { " × {entry.count}" }
          if entry.leaving is some(how) {
            " " <small>"({about.names(column.town, leavers(column, how))})"</small>
          }
        </dt>
        <dd class.loss={entry.copies() < 0}>{with_sign(entry.copies())}</dd>
      </div>
    }
    if @spared > 0 {
      <div><dt>"No readers left to lose"</dt><dd>{with_sign(@spared)}</dd></div>
    }
    <div class="net">
      <dt>"Change in circulation"</dt>
      <dd class.loss={@change < 0}>{with_sign(@change)}</dd>
    </div>
  </dl>
}
