// Carries a route over to a bookcase from which some books have gone. Their moves are left out, and
// every other move still fits. Planning afresh isn't enough, since it may try the copies in another
// order, or give up.
import ./bookcase { Bookcase, Move, Spot }
import ./route { Route, one_step }

// It may be none if anything else has changed.
pub fn carry_over(route: Route, start: Bookcase) -> Route? {
  claim if result is some(carried) { carried.start == start }

  kept = Set.of(start.catalog.map(book => book.id))
  var full = copy route.start, moves = List<Move>()
  for at, move in route.moves {
    proof one_step(route, at)
    is_kept = kept.has(full.places[move.from.place].books[move.from.index].id)
    from = thinned_spot(full, move.from, kept)
    full.make(move)
    to = thinned_spot(full, move.to, kept)
    if is_kept and from != to { moves.push(Move { from, to }) }
  }

  Route.possible(start, moves)
}

fn thinned_spot(full: Bookcase, spot: Spot, kept: Set<Int>) -> Spot {
  left = full.places[spot.place].books[..spot.index]
  Spot { place: spot.place, index: left.count(book => kept.has(book.id)) }
}
