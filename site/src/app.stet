import widgets/dialog
import ./office
import ./views/editor { Editor }
import ./views/masthead { Masthead }
import ./views/morning_post { MorningPost }
import ./views/postbag { Postbag }

view Page() {
  <div id="top" class="office light">
    <Masthead/>
    <main id="main" tabindex="-1"><Desk/></main>
    <dialog.ConfirmDialog/>
  </div>
}

view Desk() {
  if not office.desk.is_post_read and office.year.columns.last() is some(column) {
    <MorningPost column={column} key={column.week}/>
  } else if office.writer is some(house) {
    <Editor house={house}/>
  } else {
    <Postbag/>
  }
}
