import widgets/dialog
import ./office
import ./views/editor { Editor }
import ./views/masthead { Masthead }
import ./views/postbag { Postbag }

view Page() {
  <div id="top" class="office light">
    <Masthead/>
    <main id="main" tabindex="-1"><Desk/></main>
    <dialog.ConfirmDialog/>
  </div>
}

view Desk() {
  if office.writer is some(house) { <Editor house={house}/> } else { <Postbag/> }
}
