// Makes a route's first move its last. The other moves carry the same books between the same
// places, and only their spots change, since one book is now standing somewhere else meanwhile.
import ./bookcase { Move, Spot }
import ./route { Route }

// Why a move can't be the last. An outdated plan is refused whole, since it ends out of order.
pub type Obstacle = moves_again | frees_room | outdated_plan

pub fn first_move_last(route: Route) -> Route {
  require not route.moves.is_empty()

  // The book is at `waiting`, where the route would have had it at `placed`. Nothing else differs.
  var now = copy route.start, moves = List<Move>()
  var waiting = route.moves[0].from, placed = route.moves[0].to
  for move in route.moves[1..] {
    if move.from == placed { fail Obstacle.moves_again }
    from = after_adding(after_taking(move.from, placed), waiting)
    placed = after_adding(after_taking(placed, move.from), move.to)
    waiting = after_taking(waiting, from)
    to = gap_beside(after_taking(move.to, placed), waiting)
    waiting = after_adding(waiting, to)

    step = Move { from, to }
    if not now.allows(step) { fail Obstacle.frees_room }
    now.make(step)
    moves.push(step)
  }

  moves.push(Move { from: waiting, to: placed })
  Route.possible(route.start, moves) else panic("the last move fits, as it did before")
}

// Where the book at `spot` stands once the one at `taken` has gone.
fn after_taking(spot: Spot, taken: Spot) -> Spot {
  is_shifted = spot.place == taken.place and spot.index > taken.index
  if is_shifted { Spot { ..spot, index: spot.index - 1 } } else { spot }
}

// Where the book at `spot` stands once another has gone in at `added`.
fn after_adding(spot: Spot, added: Spot) -> Spot {
  is_shifted = spot.place == added.place and spot.index >= added.index
  if is_shifted { Spot { ..spot, index: spot.index + 1 } } else { spot }
}

// Where a gap is once a book has gone in at `added`. If that's in the very gap, it's to the left.
fn gap_beside(gap: Spot, added: Spot) -> Spot {
  if gap == added { gap } else { after_adding(gap, added) }
}
