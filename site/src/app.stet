import ./views/masthead { Masthead }
import ./views/postbag { Postbag }

view Page() {
  <div class="office light">
    <Masthead/>
    <main><Postbag/></main>
  </div>
}
