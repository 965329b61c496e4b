import ./example
import ./scene { Scene }

live library = example.library()

view Page() {
  <main class="beach">
    <header>
      <h1>"Beach Library"</h1>
      <p>"The evening reshelving guide"</p>
    </header>
    <div class="view"><Scene places={@library.places()} languages={@library.languages}/></div>
  </main>
}
