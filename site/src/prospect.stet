// What can be done tonight with the library as it was entered.
import ./bookcase { basket }
import ./books { Book, Width }
import ./library { Library }
import ./planner
import ./route { Plan }

pub type Prospect =
  | no_books
  | overfilled(shelves: List<Size>)
  | too_little_shelf
  | jammed(enough: Width?)
  | in_order
  | ready(Forecast)

// `extra` counts the movers that a larger basket would have spared.
pub data Forecast { plan: Plan, movers: List<Mover>, staying: Int, fullest_basket: Int, extra: Int }

pub data Mover { book: Book, from: Size, to: Size }

pub fn Prospect.of(library: Library) -> Prospect {
  if library.books().is_empty() { return :no_books }
  bookcase = library.bookcase() else return :overfilled(overfilled_shelves(library))
  match planner.plan(bookcase, library.filing()) {
    :too_little_shelf => :too_little_shelf
    :jammed(enough) => :jammed(enough)
    :ready(plan, _) if plan.route.moves.is_empty() => :in_order
    :ready(plan, extra) => :ready(forecast(plan, extra))
  }
}

fn overfilled_shelves(library: Library) -> List<Size> {
  var numbers = List<Size>()
  for number, place in library.places() {
    if place.room() < 0 { numbers.push(number) }
  }

  numbers
}

// The movers are listed in the order that they're first picked up.
fn forecast(plan: Plan, extra: Int) -> Forecast {
  var movers = Map<Int, Mover>(), in_basket = 0, fullest_basket = 0
  for at, book in plan.route.carried() {
    move = plan.route.moves[at]
    edit mover = movers.get_or_insert(book.id, Mover { book, from: move.from.place, to: basket })
    mover.to = move.to.place
    if move.from.place == basket { in_basket -= book.thickness }
    if move.to.place == basket { in_basket += book.thickness }
    fullest_basket = max(fullest_basket, in_basket)
  }

  staying = plan.route.start.catalog.size - movers.size
  Forecast { plan, movers: movers.values(), staying, fullest_basket, extra }
}
