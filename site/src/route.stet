// The checks that stand between the planner and the volunteer. The planner may propose anything,
// but the page only ever leads her along a Route, and only starts her on a Plan.
import ./bookcase { Bookcase, Move, Spot, as_read, others }
import ./books { Book, Shelf }
import ./directions { Directions }
import ./filing { Filing, in_order }

part untouched

// Moves that can all be made, one after another.
pub type Route { pub readonly start: Bookcase, pub readonly moves: List<Move> }
  claim outcome(@start, @moves) is not none

pub spec fn empties_basket(route: Route) -> Bool {
  outcome(route.start, route.moves) is some(end) and end.in_basket().is_empty()
}

// It's none if any of the moves isn't allowed when its turn comes.
pub spec fn outcome(start: Bookcase, moves: [Move]) -> Bookcase? {
  claim if result is some(end) {
    end.catalog == start.catalog
      and end.places.size == start.places.size
      and every place in 0..start.places.size {
        end.places[place].width == start.places[place].width
      }
  }

  last = moves.last() else return start
  before = try outcome(start, moves[..moves.size - 1])
  if before.allows(last) { before.after(last) } else { none }
}

proof fn can_stop_anywhere(start: Bookcase, moves: [Move], count: Size) {
  require count <= moves.size
  claim if outcome(start, moves) is not none { outcome(start, moves[..count]) is not none }

  if count < moves.size { can_stop_anywhere(start, moves[..moves.size - 1], count) }
}

fn replay(start: Bookcase, moves: [Move]) -> Bookcase? {
  claim result == outcome(start, moves)

  var bookcase = copy start
  for at, move in moves {
    invariant outcome(start, moves[..at]) == bookcase

    if not bookcase.allows(move) {
      proof can_stop_anywhere(start, moves, at + 1)
      return none
    }

    bookcase.make(move)
  }

  bookcase
}

// This one may leave books in the basket.
pub fn Route.possible(start: Bookcase, moves: [Move]) -> Route? {
  claim (result is not none) == (outcome(start, moves) is not none)
  claim if result is some(route) { route.start == start and route.moves == moves }

  if replay(start, moves) is none { none } else { Route { start, moves } }
}

pub fn Route.of(start: Bookcase, moves: [Move]) -> Route? {
  claim (result is not none) == (outcome(start, moves) is some(end) and end.in_basket().is_empty())
  claim if result is some(route) { route.start == start and route.moves == moves }

  end = try replay(start, moves)
  if end.in_basket().is_empty() { Route { start, moves } } else { none }
}

// Where the books are once this many moves have been made.
pub fn Route.after(self, count: Size) -> Bookcase {
  require count <= @moves.size
  claim outcome(@start, @moves[..count]) == result
  claim result.catalog == @start.catalog

  proof can_stop_anywhere(@start, @moves, count)
  replay(@start, @moves[..count]) else never
}

pub fn Route.end(self) -> Bookcase {
  claim outcome(@start, @moves) == result

  @after(@moves.size)
}

// What to do next, once this many moves have been made. It's none when there's nothing left.
pub fn Route.directions(self, count: Size) -> Directions? {
  claim (result is none) == (count >= @moves.size)
  claim if result is some(directions) {
    outcome(@start, @moves[..count]) is some(now)
      and now.allows(@moves[count])
      and directions == Directions.of(now, @moves[count])
  }

  if count >= @moves.size { return none }
  proof can_stop_anywhere(@start, @moves, count + 1)
  Directions.of(@after(count), @moves[count])
}

// The next moves after `done`, up to the first moment when the basket is empty.
pub fn Route.until_basket_is_empty(self, done: Size) -> Route {
  require done <= @moves.size
  proved require empties_basket(self)
  claim outcome(@start, @moves[..done]) == result.start and empties_basket(result)
  claim result.moves.size <= @moves.size - done
  claim if result.start.in_basket().is_empty() { result.moves.is_empty() }

  start = @after(done)
  var bookcase = copy start, end = done
  while not bookcase.in_basket().is_empty() {
    invariant outcome(@start, @moves[..end]) == bookcase
    invariant outcome(start, @moves[done..end]) == bookcase

    proof if end < @moves.size { can_stop_anywhere(@start, @moves, end + 1) }
    bookcase.make(@moves[end])
    end += 1
  }

  Route { start, moves: @moves[done..end] }
}

// Where the books are after this many of a route's moves.
pub spec fn reached(route: Route, count: Int) -> Bookcase {
  require 0 <= count <= route.moves.size
  claim outcome(route.start, route.moves[..count]) == result

  can_stop_anywhere(route.start, route.moves, Size(count))
  outcome(route.start, route.moves[..count]) else route.start
}

pub proof fn one_step(route: Route, at: Size) {
  require at < route.moves.size
  claim reached(route, at).allows(route.moves[at])
  claim reached(route, at + 1) == reached(route, at).after(route.moves[at])

  prove outcome(route.start, route.moves[..at + 1]) == reached(route, at + 1)
}

// The rest of a route leads where the whole of it does.
pub proof fn carries_on(route: Route, done: Size, count: Size) {
  require done <= count <= route.moves.size
  claim outcome(reached(route, done), route.moves[done..count]) == reached(route, count)

  if done < count {
    carries_on(route, done, count - 1)
    one_step(route, count - 1)
  }
}

// Moves that are added to some of a route's go on from where those leave the books.
pub proof fn branches_off(route: Route, done: Size, moves: [Move]) {
  require done <= route.moves.size
  claim outcome(route.start, route.moves[..done] + moves) == outcome(reached(route, done), moves)

  if moves.size > 0 { branches_off(route, done, moves[..moves.size - 1]) }
}

// Entering the books afresh changes their catalog, and nothing that a move sees.
pub proof fn goes_by_places(one: Bookcase, other: Bookcase, moves: [Move]) {
  require one.places == other.places
  claim outcome(one, moves)?.places == outcome(other, moves)?.places

  if moves.size > 0 { goes_by_places(one, other, moves[..moves.size - 1]) }
}

// The move with this index takes this book from where it then stands.
pub spec fn picks_up(route: Route, at: Int, book: Book) -> Bool {
  require 0 <= at < route.moves.size

  reached(route, at).book_at(route.moves[at].from) == book
}

pub spec fn is_touched(route: Route, book: Book) -> Bool {
  any at in 0..route.moves.size { picks_up(route, at, book) }
}

// Those of the books that no move picks up.
pub spec fn left_alone(route: Route, books: [Book]) -> [Book] {
  books.filter(book => not is_touched(route, book))
}

// The book that each move carries.
pub fn Route.carried(self) -> List<Book> {
  claim result.size == @moves.size
  claim every at, book in result { picks_up(self, at, book) and @start.catalog.has(book) }

  var bookcase = copy @start, books = List<Book>()
  for at, move in @moves {
    invariant reached(self, at) == bookcase and books.size == at
    invariant every earlier, book in books {
      picks_up(self, earlier, book) and @start.catalog.has(book)
    }

    proof one_step(self, at)
    books.push(bookcase.places[move.from.place].books[move.from.index])
    bookcase.make(move)
  }

  books
}

// The ids of the books that are picked up at least once.
pub fn Route.touched(self) -> Set<Int> {
  claim every book in @start.catalog { result.has(book.id) == is_touched(self, book) }

  Set.of(@carried().map(book => book.id))
}

// The shelved books that stay put, as they stand at the start.
pub fn Route.untouched(self) -> List<Book> {
  claim result == left_alone(self, as_read(@start))

  touched = @touched()
  proof filter_same(
    @start.shelved(),
    book => not touched.has(book.id),
    book => not is_touched(self, book),
  )
  @start.shelved().filter(book => not touched.has(book.id))
}

// It leaves more books untouched, or as many with fewer moves.
pub fn Route.is_easier_than(self, other: Route) -> Bool {
  (other.untouched().size, @moves.size) < (@untouched().size, other.moves.size)
}

// A route that ends with all the books on the shelves, in order.
pub type Plan { pub readonly route: Route, pub readonly filing: Filing }
  claim empties_basket(@route)
  claim outcome(@route.start, @route.moves) is some(end) and in_order(@filing, as_read(end))

pub fn Plan.of(start: Bookcase, moves: [Move], filing: Filing) -> Plan? {
  claim (result is not none)
    == (outcome(start, moves) is some(end)
      and end.in_basket().is_empty()
      and in_order(filing, as_read(end)))
  claim if result is some(plan) {
    plan.route.start == start and plan.route.moves == moves and plan.filing == filing
  }

  route = try Route.of(start, moves)
  if filing.is_in_order(route.end().shelved()) { Plan { route, filing } } else { none }
}
