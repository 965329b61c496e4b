// Leads the volunteer through a route, one move at a time.
import icons { Icon }
import ./bookcase { basket }
import ./books { Book }
import ./desk
import ./directions { Directions, Gap }
import ./entry { centimeters }
import ./evening { Walk }
import ./scene { hue_of }
import ./snags { Snags }
import ./wording { heading }

pub view Guide(walk: Walk) {
  live next = walk.route.directions(walk.done)
  live made = desk.moves_before + walk.done
  live total = desk.moves_before + walk.route.moves.size

  <header class="progress">
    <span>
      if @next is none { "All done" } else { "Move {@made + 1} of {@total}" }
    </span>
    <progress aria-label="Moves made" value={@made} max={max(@total, 1)}></progress>
    if @next is not none and not walk.is_stopping {
      <button class="small" on.click={desk.press(:stop)}>
        <Icon name={icons.moon}/>"Stop early"
      </button>
    }
  </header>
  <Snags next={@next} offers_later={walk.offers_later()}/>
  if walk.misreading is some(misreading) {
    <p class="alert warning">
      "These moves were planned before the page understood {misreading.subject}, so they leave some books out of order. "
      "After Close up, it will plan the rest."
    </p>
  }
  <div class="step" aria-live="polite">
    match @next {
      some(directions) => {
        if walk.is_stopping {
          <strong class="routine">"Before you go, empty the basket"</strong>
        }
        <Step directions={directions} walk={walk}/>
        if walk.is_stopping { <Routine walk={walk}/> }
      }
      none => if not walk.now().in_basket().is_empty() {
        <Leftovers books={walk.now().in_basket()}/>
      } else if walk.is_stopping or walk.is_outdated() {
        <EarlyEnding/>
      } else {
        <Ending/>
      }
    }
  </div>
  <footer class="controls">
    <button class="large" on.click={desk.press(:back)}>
      if desk.can_undo_correction {
        "Undo correction"
      } else {
        <Icon name={icons.arrow_left}/>
        if walk.is_stopping and walk.done == 0 { "Carry on" } else { "Back" }
      }
    </button>
    <button class="primary large" autofocus on.click={desk.press(:done)}>
      <Icon name={icons.check}/>
      if @next is none { "Close up" } else { "Done" }
    </button>
  </footer>
}

// The whole routine at a glance. It names no neighbors, since those may not be there yet.
view Routine(walk: Walk) {
  <ol class="routine" start={desk.moves_before + 1} aria-label="The whole routine">
    for at, book in walk.route.carried() key at {
      place = walk.route.moves[at].to.place
      <li class.made={at < walk.done}>
        "{wording.full_name(book)} "
        <span>
          if place == basket { "→ basket" } else { "→ shelf {place}" }
        </span>
      </li>
    }
  </ol>
}

view Step(directions: Directions, walk: Walk) {
  book = directions.book
  moves_again = walk.ahead()[1..].has(book)

  <div class="in-hand language-{hue_of(book.language)}">
    <h2>{book.title}</h2>
    if not book.author.is_empty() { <p>{book.author}</p> }
    <small>
      "{desk.library.language_name(book.language)}, {centimeters(book.thickness)} cm thick"
    </small>
  </div>
  <section class="take">
    <h3>{wording.take_from(directions.from.spot.place)}</h3>
    <Neighbors book={book} gap={directions.from}/>
  </section>
  <section class="put">
    <h3>{wording.put_in(directions)}</h3>
    <Neighbors book={book} gap={directions.to}/>
    if moves_again {
      <p class="aside">"It waits there to make room, and will move again."</p>
    }
  </section>
}

// Books lie loose in the basket, so none is named as a neighbor there.
view Neighbors(book: Book, gap: Gap) {
  if gap.spot.place == basket { return }
  <p class="position">{wording.position(gap)}</p>
  <div class="close-up" aria-hidden="true">
    <Tile book={gap.left} otherwise="left end"/>
    <Tile book={book} otherwise=""/>
    <Tile book={gap.right} otherwise="no book"/>
  </div>
}

view Tile(book: Book?, otherwise: Str) {
  match book {
    some(there) => <div class="tile language-{hue_of(there.language)}">
      <b>{heading(there)}</b>
      if not there.author.is_empty() { <i>{there.title}</i> }
    </div>
    none => <div class="tile vacant">{otherwise}</div>
  }
}

view Ending() {
  (moved, untouched) = (desk.tally.moved, desk.tally.untouched)

  <div class="verdict ending">
    <Icon name={icons.sunset}/>
    <h2>"Every book is in its place"</h2>
    <p>"You moved {moved.with_noun("book", "books")} and left {untouched} untouched. Лека нощ!"</p>
  </div>
}

view EarlyEnding() {
  <div class="verdict ending">
    <Icon name={icons.moon_star}/>
    <h2>"The basket is empty"</h2>
    <p>"Every book is on a shelf, so it's safe to stop. Next time, the guide starts from here."</p>
  </div>
}

view Leftovers(books: [Book]) {
  <div class="verdict ending">
    <Icon name={icons.moon_star}/>
    <h2>"Not every book fits"</h2>
    <p>
      {books.map(book => wording.full_name(book)).join(", ")}
      if books.size == 1 { " stays" } else { " stay" }
      " in the basket, since no shelf has room. Next time, the guide starts from here."
    </p>
  </div>
}
