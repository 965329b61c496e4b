// Carries a route over to a bookcase from which some books have gone. Their moves are left out, and
// every other move still fits. Planning afresh isn't enough, since it may try the copies in another
// order, or give up.
import ./bookcase { Bookcase, Move, Spot, as_read, others }
import ./books { Book, Shelf }
import ./filing { Filing, any_part_is_in_order, in_order }
import ./route { Plan, Route, empties_basket, one_step, outcome, reached }

part lemmas/thinning

// `thin` is `full` with only the books whose ids are kept.
spec fn is_thinned(full: Bookcase, thin: Bookcase, kept: Set<Int>) -> Bool {
  thin.places.size == full.places.size and every at, place in full.places {
    thin.places[at].width == place.width and thin.places[at].books == only(place.books, kept)
  }
}

spec fn only(row: [Book], kept: Set<Int>) -> [Book] { row.filter(book => kept.has(book.id)) }

// Books have gone, and nothing else has changed.
pub spec fn has_only_lost_books(full: Bookcase, thin: Bookcase) -> Bool {
  is_thinned(full, thin, ids_in(thin))
}

fn ids_in(bookcase: Bookcase) -> Set<Int> { Set.of(bookcase.catalog.map(book => book.id)) }

pub spec fn ends_in_order(route: Route, filing: Filing) -> Bool {
  empties_basket(route) and in_order(filing, as_read(reached(route, route.moves.size)))
}

// A loan never costs her the plan.
pub fn carry_plan_over(route: Route, start: Bookcase, filing: Filing) -> Plan? {
  claim if has_only_lost_books(route.start, start) and ends_in_order(route, filing) {
    result is not none
  }

  claim if result is some(plan) { plan.route.start == start and plan.filing == filing }

  carried = try carry_over(route, start)
  proof if has_only_lost_books(route.start, start) and ends_in_order(route, filing) {
    stays_in_order(
      reached(route, route.moves.size),
      reached(carried, carried.moves.size),
      ids_in(start),
      filing,
    )
  }

  Plan.of(start, carried.moves, filing)
}

// It may be none if anything else has changed.
pub fn carry_over(route: Route, start: Bookcase) -> Route? {
  claim if result is some(carried) { carried.start == start }
  claim if has_only_lost_books(route.start, start) {
    result is some(carried)
      and is_thinned(
        reached(route, route.moves.size),
        reached(carried, carried.moves.size),
        ids_in(start),
      )
  }

  Route.possible(start, thinned_moves(route, ids_in(start)))
}

fn thinned_moves(route: Route, kept: Set<Int>) -> List<Move> {
  // They can all be made, and leave each of the other books where the route would have.
  claim every thin: Bookcase {
    if is_thinned(route.start, thin, kept) {
      outcome(thin, result) is some(end) and is_thinned(reached(route, route.moves.size), end, kept)
    }
  }

  var full = copy route.start, moves = List<Move>()
  for at, move in route.moves {
    invariant full == reached(route, at)
    invariant every thin: Bookcase {
      if is_thinned(route.start, thin, kept) {
        outcome(thin, moves) is some(now) and is_thinned(full, now, kept)
      }
    }

    proof one_step(route, at)
    spec before = full
    is_kept = kept.has(full.places[move.from.place].books[move.from.index].id)
    from = thinned_spot(full, move.from, kept)
    full.make(move)
    to = thinned_spot(full, move.to, kept)
    prove every now: Bookcase {
      if is_thinned(before, now, kept) {
        if is_kept and from != to {
          now.allows(Move { from, to }) and is_thinned(full, now.after(Move { from, to }), kept)
        } else {
          is_thinned(full, now, kept)
        }
      }
    } by {
      if is_kept {
        keeps_step(before, move, full, now, kept)
      } else {
        skips_step(before, move, full, now, kept)
      }
    }

    if is_kept and from != to { moves.push(Move { from, to }) }
  }

  moves
}

fn thinned_spot(full: Bookcase, spot: Spot, kept: Set<Int>) -> Spot {
  claim result.place == spot.place
  claim result.index == only(full.places[spot.place].books[..spot.index], kept).size

  left = full.places[spot.place].books[..spot.index]
  Spot { place: spot.place, index: left.filter(book => kept.has(book.id)).size }
}
