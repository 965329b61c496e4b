// The routine for emptying the basket when the volunteer stops early.
import ./bookcase { Bookcase, Move, basket }
import ./floor { Floor }
import ./layout { Berth, Layout }
import ./placing { Placer }
import ./route { Route }
import ./search { Budget, search_gently }

const positions_to_try = 600_000

// There's always a routine, since carrying on empties the basket sooner or later. Usually there's a
// shortcut, in which each book goes to its own shelf if it fits, and otherwise to one with room.
pub fn routine(route: Route, done: Size) -> Route {
  require done <= route.moves.size
  claim result.start == route.after(done)
  claim result.moves.size <= route.moves.size - done
  claim if result.start.in_basket().is_empty() { result.moves.is_empty() }

  carrying_on = route.until_basket_is_empty(done)
  now = carrying_on.start
  if carrying_on.moves.size <= now.in_basket().size { return carrying_on }

  moves = shortcut(now, layout_ahead(route, done)) else return carrying_on
  if moves.size >= carrying_on.moves.size { return carrying_on }
  Route.of(now, moves) else carrying_on
}

// Where the route would have put each book. Those that it has finished with should stay.
fn layout_ahead(route: Route, done: Size) -> Layout {
  yet_to_move = Set.of(route.carried()[done..].map(book => book.id))
  var berths = List<Berth>()
  for home, shelf in route.end().places {
    for book in shelf.books {
      berths.push(Berth { book, home, stays: not yet_to_move.has(book.id) })
    }
  }

  Layout { berths }
}

fn shortcut(now: Bookcase, layout: Layout) -> List<Move>? {
  basket_width = now.places[basket].width
  var budget = Budget { positions: positions_to_try }
  transfers = try search_gently(Floor.of(now, layout), edit budget, floor => {
    distance_to_empty(floor, basket_width)
  })

  var placer = Placer(now, layout)
  for transfer in transfers { placer.carry(transfer) }
  placer.moves
}

// A step for each book in the basket, and one for each 5 mm of them that the roomiest shelf can't
// take. The second part gathers scattered gaps into one that's of use.
fn distance_to_empty(floor: Floor, basket_width: Int) -> Int {
  load = basket_width - floor.room[basket]
  most_room = floor.room[basket + 1..].max() else 0
  floor.in_basket + max(load - most_room, 0) / 5
}
