// Everything that's saved: the library as it was entered, and how far the volunteer has got.
import json { Json }
import ./bookcase { Bookcase, Move, as_read }
import ./books { Book }
import ./filing { in_order }
import ./library { Library }
import ./route { Plan, Route, outcome }
import ./stopping

pub data Leg { moves: List<Move>, done: Size = 0 }

// The library isn't changed until the end, since the moves start from it. `emptying` is there once
// she has chosen to stop early.
pub data Evening { library: Library, tidying: Leg? = none, emptying: Leg? = none }

pub Leg is Json
pub Evening is Json

// The route that she's following, and where she is on it.
pub data Walk { route: Route, done: Size, is_stopping: Bool } where done <= route.moves.size

// Saved moves are checked again each time, so damaged ones are never followed.
pub fn Evening.walk(self) -> Walk? {
  claim if result is some(walk) { walk.route.start.catalog == @library.books() }

  // Unless she stops early, she ends with the books in order.
  claim if result is some(walk) and not walk.is_stopping {
    @library.bookcase() == walk.route.start
      and outcome(walk.route.start, walk.route.moves) is some(end)
      and in_order(@library.filing(), as_read(end))
  }

  leg = try @tidying
  plan = try Plan.of(try @library.bookcase(), leg.moves, @library.filing())
  if leg.done > leg.moves.size { return none }
  routine = @emptying else return Walk { route: plan.route, done: leg.done, is_stopping: false }

  route = try Route.of(plan.route.after(leg.done), routine.moves)
  if routine.done > routine.moves.size { return none }
  Walk { route, done: routine.done, is_stopping: true }
}

pub fn Evening.begin(edit self, plan: Plan) {
  @tidying = Leg { moves: plan.route.moves }
  @emptying = none
}

pub fn Evening.stop_early(edit self) {
  walk = @walk() else return
  if walk.is_stopping or walk.is_over() { return }
  @emptying = Leg { moves: stopping.routine(walk.route, walk.done).moves }
}

pub fn Evening.advance(edit self) {
  edit current = if @emptying is none { @tidying } else { @emptying }
  if edit current is some(leg) and leg.done < leg.moves.size { leg.done += 1 }
}

// Going back from a leg's first move leaves that leg.
pub fn Evening.go_back(edit self) {
  edit current = if @emptying is none { @tidying } else { @emptying }
  if edit current is some(leg) and leg.done > 0 { leg.done -= 1 } else { current = none }
}

// Keeps the shelves as they now stand, for tomorrow. It does nothing until the last move is made.
pub fn Evening.close(edit self) {
  // No book is left behind in the basket, or lost from the record.
  claim every book: Book {
    @library.books().has(book) == (old self).library.books().has(book)
  }

  walk = @walk() else return
  if not walk.is_over() { return }
  end = walk.route.end()
  @library.shelves = end.shelves()
  proof bookcase.all_are_shelved(end)
  @tidying = none
  @emptying = none
}

pub fn Walk.now(self) -> Bookcase { @route.after(@done) }

pub fn Walk.is_over(self) -> Bool { @done == @route.moves.size }

// The book for each move that's yet to be made.
pub fn Walk.ahead(self) -> List<Book> { @route.carried()[@done..] }
