// The routine for stopping when there's no plan. It shelves those of the basket's books that fit.
import ./bookcase { Bookcase, Move, Spot, basket }
import ./books { Book, Shelf }
import ./filing { Filing }
import ./route { Route, outcome }

// Only books from the basket are moved, and any that are left there fit on no shelf.
pub spec fn stows(start: Bookcase, moves: [Move]) -> Bool {
  moves.all(move => move.from.place == basket)
    and outcome(start, moves) is some(end)
    and every book in end.places[basket].books {
      every shelf in end.places[1..] { shelf.room() < book.thickness }
    }
}

pub fn check(start: Bookcase, moves: [Move]) -> Route? {
  claim (result is not none) == stows(start, moves)
  claim if result is some(found) { found.start == start and found.moves == moves }

  if moves.any(move => move.from.place != basket) { return none }
  found = try Route.possible(start, moves)
  end = found.end()
  has_room = end.in_basket().any(book => end.shelves().any(shelf => book.thickness <= shelf.room()))
  if has_room { none } else { found }
}

// The thickest goes first, and each goes to the right end of the first shelf with room.
pub fn routine(start: Bookcase, filing: Filing) -> Route {
  claim result.start == start and stows(start, result.moves)

  check(start, first_fits(start, filing)) else panic("the routine's moves break a rule")
}

fn first_fits(start: Bookcase, filing: Filing) -> List<Move> {
  var waiting: List<Book> = copy start.in_basket(), shelves: List<Shelf> = copy start.shelves()
  var moves = List<Move>()
  for book in start.in_basket().sorted_by(it => (-it.thickness, filing.call_number(it))) {
    at = shelves.find_where(shelf => book.thickness <= shelf.room()) else continue
    index = waiting.find(book) else panic("each book leaves the basket once")
    to = Spot { place: basket + 1 + at, index: shelves[at].books.size }
    moves.push(Move { from: Spot { place: basket, index }, to })
    shelves[at].books.push(waiting.remove(index))
  }

  moves
}
