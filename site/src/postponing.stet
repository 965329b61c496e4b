// Makes a route's first move its last. The other moves carry the same books between the same
// places, and only their spots change, since one book is now standing somewhere else meanwhile.
import ./bookcase { Bookcase, Move, Spot, others }
import ./books { Book }
import ./route { Route, goes_by_places, is_touched, one_step, outcome, picks_up, reached }

part lemmas/postponing

// Why a move can't be the last.
pub type Obstacle = moves_again | frees_room

// The book that's put off is at `waiting`, where the route would have had it at `placed`.
data Straggler { waiting: Spot, placed: Spot }

// What a move does, leaving aside where in a row the book stands.
pub spec data Errand { book: Book?, from: Size, to: Size }

pub spec fn errand(route: Route, at: Int) -> Errand {
  require 0 <= at < route.moves.size

  move = route.moves[at]
  Errand { book: reached(route, at).book_at(move.from), from: move.from.place, to: move.to.place }
}

// `after` has the same errands with the first one last, and leaves every book in the same spot.
pub spec fn puts_first_last(before: Route, after: Route) -> Bool {
  size = before.moves.size
  size > 0
    and after.moves.size == size
    and after.start.places == before.start.places
    and reached(after, size).places == reached(before, size).places
    and errand(after, size - 1) == errand(before, 0)
    and every at in 1..size { errand(after, at - 1) == errand(before, at) }
}

// A later move takes the same book, or would overfill its place if it were still there.
pub spec fn blocks(obstacle: Obstacle, route: Route) -> Bool {
  require not route.moves.is_empty()

  first = errand(route, 0)
  any at in 1..route.moves.size {
    match obstacle {
      :moves_again => errand(route, at).book == first.book
      :frees_room => first.to != first.from
        and first.book is some(book)
        and reached(route, at + 1).places[first.from].room() < book.thickness
    }
  }
}

pub fn first_move_last(route: Route) -> Route {
  require not route.moves.is_empty()
  claim if succeeds {
    result.start == route.start and puts_first_last(route, result)
  }

  claim if fails obstacle { blocks(obstacle, route) }

  first = route.moves[0]
  var now = copy route.start, moves = List<Move>()
  var straggler = Straggler { waiting: first.from, placed: first.to }
  proof one_step(route, 0)
  for at in 1..route.moves.size {
    invariant moves.size == at - 1 and outcome(route.start, moves) == now
    invariant lags(now, reached(route, at), straggler)
    invariant straggler.waiting.place == first.from.place
      and straggler.placed.place == first.to.place
    invariant now.book_at(straggler.waiting) == errand(route, 0).book
    invariant every made, step in moves {
      outcome(route.start, moves[..made]) is some(then)
        and errand(route, made + 1)
          == Errand { book: then.book_at(step.from), from: step.from.place, to: step.to.place }
    }

    proof one_step(route, at)
    if route.moves[at].from == straggler.placed { fail Obstacle.moves_again }
    proof finds_book(now, reached(route, at), straggler, route.moves[at])
    (step, next) = straggler.work_around(route.moves[at])
    if not now.allows(step) { fail Obstacle.frees_room }
    proof keeps_lagging(now, reached(route, at), straggler, route.moves[at])
    now.make(step)
    moves.push(step)
    straggler = next
  }

  proof catches_up(now, reached(route, route.moves.size), straggler)
  moves.push(Move { from: straggler.waiting, to: straggler.placed })
  Route.possible(route.start, moves) else never
}

// Another book's move as it has to be made now, and where that leaves the straggler.
fn Straggler.work_around(self, move: Move) -> (Move, Straggler) {
  from = after_adding(after_taking(move.from, @placed), @waiting)
  placed = after_adding(after_taking(@placed, move.from), move.to)
  waiting = after_taking(@waiting, from)
  to = gap_beside(after_taking(move.to, placed), waiting)
  (Move { from, to }, Straggler { waiting: after_adding(waiting, to), placed })
}

// Where the book at `spot` stands once the one at `taken` has gone.
fn after_taking(spot: Spot, taken: Spot) -> Spot {
  is_shifted = spot.place == taken.place and spot.index > taken.index
  if is_shifted { Spot { ..spot, index: spot.index - 1 } } else { spot }
}

// Where the book at `spot` stands once another has gone in at `added`.
fn after_adding(spot: Spot, added: Spot) -> Spot {
  is_shifted = spot.place == added.place and spot.index >= added.index
  if is_shifted { Spot { ..spot, index: spot.index + 1 } } else { spot }
}

// Where a gap is once a book has gone in at `added`. If that's in the very gap, it's to the left.
fn gap_beside(gap: Spot, added: Spot) -> Spot {
  if gap == added { gap } else { after_adding(gap, added) }
}
