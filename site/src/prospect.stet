// What can be done tonight with the library as it was entered.
import ./bookcase { Bookcase, as_read, basket, have_own_ids, holds }
import ./books { Book, Width }
import ./filing { Filing, in_order }
import ./library { Library }
import ./planner { is_within, sorts }
import ./route { Plan, Route, is_touched, left_alone, one_step, reached }
import ./thinning { carry_plan_over, ends_in_order, has_only_lost_books }

pub type Prospect =
  | no_books
  | overfilled(places: List<Size>)
  | repeated_ids
  | too_little_shelf
  | too_many_orders
  | jammed(enough: Width?)
  | in_order
  | ready(Forecast)

// `extra` counts the movers that a larger basket would have spared.
pub type Forecast {
  pub readonly plan: Plan,
  pub readonly movers: List<Mover>,
  pub readonly staying: Int,
  pub readonly fullest_basket: Int,
  pub readonly extra: Int,
}
  claim are_movers(@plan.route, @movers)
  claim @staying == left_alone(@plan.route, as_read(@plan.route.start)).size
  claim is_fullest(@plan.route, @fullest_basket)
  claim is_within(@extra, @plan)

pub data Mover { book: Book, from: Size, to: Size }

// Partway through an evening, `way_on` is what was left of her plan before she changed the library.
pub fn Prospect.of(library: Library, way_on: Route? = none) -> Prospect {
  spec entered = Bookcase.of(library.shelves, library.basket, in_basket: library.in_basket)
  spec filing = Filing.of(library.languages)
  spec is_basket_overfilled = library.in_basket.sum(book => book.thickness) > library.basket
  claim (result is :no_books)
    == (library.in_basket.is_empty() and library.shelves.all(shelf => shelf.books.is_empty()))

  // She's sent to measure again just when a shelf or the basket is overfilled.
  claim (result is :overfilled(_))
    == (is_basket_overfilled or library.shelves.any(shelf => shelf.room() < 0))
  claim if result is :overfilled(numbers) {
    entered is none and every number: Size {
      numbers.has(number)
        == if number == basket {
          is_basket_overfilled
        } else {
          number <= library.shelves.size and library.shelves[number - 1].room() < 0
        }
    }
  }

  claim if result is :repeated_ids { not have_own_ids(library.books()) }
  claim if result is :too_little_shelf {
    entered is some(start) and every rival: Plan { not sorts(rival, start, filing) }
  }

  // Shelves that are in order, and aren't overfilled, get no other verdict once the basket is
  // empty.
  claim (result is :in_order)
    == (result is not :no_books
      and library.in_basket.is_empty()
      and entered is some(start)
      and in_order(filing, as_read(start)))
  claim if result is :ready(found) {
    entered == found.plan.route.start and found.plan.filing == filing
  }

  // Partway, she does at least as well as if she had just entered the books so.
  claim if entered is some(start) and planner.plan(start, filing) is :ready(fresh, _) {
    result is :no_books | :in_order
      or (result is :ready(found) and found.staying >= planner.staying(fresh))
  }

  // If books have gone and nothing else has changed, she isn't left without a plan.
  claim if way_on is some(had) and entered is some(start) and ends_in_order(had, filing) {
    not (has_only_lost_books(had.start, start) and result.is_stuck())
  }

  if library.books().is_empty() { return :no_books }
  if library.places().any(place => place.room() < 0) {
    return :overfilled(overfilled_places(library))
  }

  bookcase = library.bookcase() else return :repeated_ids
  if library.in_basket.is_empty() and library.filing().is_in_order(bookcase.shelved()) {
    return :in_order
  }

  if way_on is some(rest) and carry_plan_over(rest, bookcase, library.filing()) is some(known) {
    (plan, extra) = planner.improve(known)
    return :ready(forecast(plan, extra))
  }

  match planner.plan(bookcase, library.filing()) {
    :too_little_shelf => :too_little_shelf
    :too_many_orders => :too_many_orders
    :jammed(enough) => :jammed(enough)
    :ready(plan, extra) => :ready(forecast(plan, extra))
  }
}

// The measurements add up, and yet there's no plan to put the books in order.
pub fn Prospect.is_stuck(self) -> Bool { self is :too_little_shelf | :too_many_orders | :jammed(_) }

// The moves that put this library in order, if any are found.
pub fn sorting_route(library: Library, way_on: Route? = none) -> Route? {
  claim if result is some(route) {
    library.bookcase() == route.start and ends_in_order(route, library.filing())
  }

  match Prospect.of(library, way_on: way_on) {
    :ready(forecast) => forecast.plan.route
    :in_order | :no_books => Route.of(try library.bookcase(), [])
    else => none
  }
}

fn overfilled_places(library: Library) -> List<Size> {
  var numbers = List<Size>()
  for number, place in library.places() {
    if place.room() < 0 { numbers.push(number) }
  }

  numbers
}

fn forecast(plan: Plan, extra: Int) -> Forecast {
  proved require is_within(extra, plan)
  claim result.plan == plan and result.extra == extra

  Forecast {
    plan,
    movers: movers(plan.route),
    staying: plan.route.untouched().size,
    fullest_basket: fullest_basket(plan.route),
    extra,
  }
}

// Every book that's picked up is listed once, with where it starts and ends, and no other is.
spec fn are_movers(route: Route, listed: [Mover]) -> Bool {
  listed.all_distinct(mover => mover.book.id)
    and (every mover in listed {
      is_touched(route, mover.book)
        and holds(route.start, mover.from, mover.book)
        and holds(reached(route, route.moves.size), mover.to, mover.book)
    })
    and every book in route.start.catalog {
      if is_touched(route, book) {
        any mover in listed { mover.book == book }
      }
    }
}

// The movers are listed in the order that they're first picked up.
fn movers(route: Route) -> List<Mover> {
  claim are_movers(route, result)

  var found = Map<Int, Mover>()
  carried = route.carried()
  for at, book in carried {
    invariant every id, mover in found { mover.book.id == id and carried.has(mover.book) }
    invariant every earlier in 0..at { found.has(carried[earlier].id) }
    invariant every _, mover in found {
      holds(route.start, mover.from, mover.book) and holds(reached(route, at), mover.to, mover.book)
    }

    invariant every place in 0..route.start.places.size {
      every other: Book {
        found.has(other.id)
          or holds(reached(route, at), place, other) == holds(route.start, place, other)
      }
    }

    proof one_step(route, at)
    proof bookcase.only_one_moves(reached(route, at), route.moves[at], reached(route, at + 1), book)
    move = route.moves[at]
    edit mover = found.get_or_insert(book.id, Mover { book, from: move.from.place, to: basket })
    mover.to = move.to.place
  }

  found.values()
}

spec fn basket_load(route: Route, count: Int) -> Int {
  require 0 <= count <= route.moves.size

  reached(route, count).places[basket].books.sum(book => book.thickness)
}

spec fn is_fullest(route: Route, load: Int) -> Bool {
  (every count in 0..=route.moves.size { basket_load(route, count) <= load })
    and any count in 0..=route.moves.size { basket_load(route, count) == load }
}

fn fullest_basket(route: Route) -> Int {
  claim is_fullest(route, result)

  var in_basket = route.start.places[basket].load(), fullest = in_basket
  for at, book in route.carried() {
    invariant in_basket == basket_load(route, at)
    invariant every count in 0..=at { basket_load(route, count) <= fullest }
    invariant any count in 0..=at { basket_load(route, count) == fullest }

    proof one_step(route, at)
    proof bookcase.only_one_moves(reached(route, at), route.moves[at], reached(route, at + 1), book)
    move = route.moves[at]
    if move.from.place == basket { in_basket -= book.thickness }
    if move.to.place == basket { in_basket += book.thickness }
    fullest = max(fullest, in_basket)
  }

  fullest
}
