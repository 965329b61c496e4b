import ./desk
import ./scene { Scene }
import ./tonight { Tonight }

live flagged = match desk.prospect {
  :ready(forecast) => Set.of(forecast.movers.map(mover => mover.book.id))
  else => Set<Int>()
}

view Page() {
  <main class="beach">
    <header>
      <h1>"Beach Library"</h1>
      <p>"The evening reshelving guide"</p>
    </header>
    <div class="view">
      <Scene places={desk.library.places()} languages={desk.library.languages} flagged={@flagged}/>
    </div>
    <section class="panel"><Tonight/></section>
  </main>
}
