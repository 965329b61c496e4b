// The routine for emptying the basket when the volunteer stops partway through a plan.
import ./bookcase { Bookcase, Move, basket }
import ./floor { Floor, Transfer }
import ./layout { Berth, Layout }
import ./placing { Placer }
import ./route { Route, empties_basket }
import ./search { Budget, search_gently }
import ./trading

const positions_to_try = 600_000

// There's always a routine, since carrying on empties the basket sooner or later. Usually there's a
// shortcut, in which each book goes to its own shelf if it fits, and otherwise to one with room.
pub fn routine(route: Route, done: Size) -> Route {
  require done <= route.moves.size
  proved require empties_basket(route)
  claim result.start == route.after(done) and empties_basket(result)
  claim result.moves.size <= route.moves.size - done
  claim if result.start.in_basket().is_empty() { result.moves.is_empty() }

  carrying_on = route.until_basket_is_empty(done)
  now = carrying_on.start
  if carrying_on.moves.size <= now.in_basket().size { return carrying_on }

  moves = shortcut(now, layout_ahead(route, done)) else return carrying_on
  if moves.size >= carrying_on.moves.size { return carrying_on }
  Route.of(now, moves) else panic("the shortcut's moves break a rule")
}

// Where the route would have put each book. Those that it has finished with should stay.
fn layout_ahead(route: Route, done: Size) -> Layout {
  yet_to_move = Set.of(route.carried()[done..].map(book => book.id))
  var berths = List<Berth>()
  for home, shelf in route.end().places {
    for book in shelf.books {
      berths.push(Berth { book, home, stays: not yet_to_move.has(book.id) })
    }
  }

  Layout { berths }
}

// The careful search finds the shortest routines, unless the shelves are packed and their spare
// room is in crumbs. Then a hasty search may still do well, and trading hardly ever fails.
fn shortcut(now: Bookcase, layout: Layout) -> List<Move>? {
  (start, width) = (Floor.of(now, layout), now.places[basket].width)
  var budget = Budget { positions: positions_to_try }
  careful = search_gently(start, edit budget, it => distance(it, width, largest_gap(it)))
  transfers = careful else try shorter(
    search_gently(start, edit budget, it => 4 * distance(it, width, merged_gap(it))),
    trading.empty_basket(start),
  )

  var placer = Placer(now, layout)
  for transfer in transfers { placer.carry(transfer) }
  placer.moves
}

fn shorter(one: List<Transfer>?, other: List<Transfer>?) -> List<Transfer>? {
  [one, other].filter_map(found => found).min_by(transfers => transfers.size)
}

// A step for each book in the basket, and one for each 5 mm of them that the gap can't take.
fn distance(floor: Floor, basket_width: Int, gap: Int) -> Int {
  load = basket_width - floor.room[basket]
  floor.in_basket + max(load - gap, 0) / 5
}

fn largest_gap(floor: Floor) -> Int { floor.room[basket + 1..].max() else 0 }

// This grows whenever any two gaps are gathered into one.
fn merged_gap(floor: Floor) -> Int {
  F64(floor.room[basket + 1..].sum(room => room * room)).sqrt().to_int_clamped(0, Int.max_value())
}
