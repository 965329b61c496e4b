// Everything that's saved: the library as it was entered, and how far the volunteer has got.
import json { Json }
import ./bookcase { Bookcase, Move }
import ./books { Book }
import ./filing { in_order }
import ./library { Library }
import ./route { Plan, Route, outcome }

pub data Leg { moves: List<Move>, done: Size = 0 }

// The library isn't changed until the end, since the moves start from it.
pub data Evening { library: Library, tidying: Leg? = none }

pub Leg is Json
pub Evening is Json

// The route that she's following, and where she is on it.
pub data Walk { route: Route, done: Size } where done <= route.moves.size

// Saved moves are checked again each time, so damaged ones are never followed.
pub fn Evening.walk(self) -> Walk? {
  claim if result is some(walk) {
    @library.bookcase() == walk.route.start
      and outcome(walk.route.start, walk.route.moves) is some(end)
      and in_order(@library.filing(), end.shelved())
  }

  leg = try @tidying
  plan = try Plan.of(try @library.bookcase(), leg.moves, @library.filing())
  if leg.done <= leg.moves.size { Walk { route: plan.route, done: leg.done } } else { none }
}

pub fn Evening.begin(edit self, plan: Plan) { @tidying = Leg { moves: plan.route.moves } }

pub fn Evening.advance(edit self) {
  if edit @tidying is some(leg) and leg.done < leg.moves.size { leg.done += 1 }
}

// Going back from the first move puts the guide away.
pub fn Evening.go_back(edit self) {
  if edit @tidying is some(leg) and leg.done > 0 { leg.done -= 1 } else { @tidying = none }
}

// Keeps the shelves as they now stand, for tomorrow. It does nothing until the last move is made.
pub fn Evening.close(edit self) {
  walk = @walk() else return
  if not walk.is_over() { return }
  @library.shelves = walk.now().shelves()
  @tidying = none
}

pub fn Walk.now(self) -> Bookcase { @route.after(@done) }

pub fn Walk.is_over(self) -> Bool { @done == @route.moves.size }

// The book for each move that's yet to be made.
pub fn Walk.ahead(self) -> List<Book> { @route.carried()[@done..] }
