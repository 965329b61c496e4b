// What the volunteer is told about one move: which book, and its neighbors at either end.
import ./bookcase { Bookcase, Move, Spot, basket }
import ./books { Book }

// A neighbor is none at the end of a row.
pub data Gap { spot: Spot, left: Book?, right: Book? }
pub data Directions { book: Book, from: Gap, to: Gap }

// The gap's neighbors are the very books on either side of its spot in this bookcase.
spec fn is_true_of(gap: Gap, bookcase: Bookcase) -> Bool {
  row = bookcase.places[gap.spot.place].books
  gap.left == row.get(gap.spot.index - 1) and gap.right == row.get(gap.spot.index + 1)
}

pub fn Directions.of(bookcase: Bookcase, move: Move) -> Directions {
  proved require bookcase.allows(move)
  claim result.from.spot == move.from and result.to.spot == move.to
  claim bookcase.book_at(move.from) == result.book
  claim is_true_of(result.from, bookcase) and is_true_of(result.to, bookcase.after(move))

  // She's never sent looking for a neighbor that's yet to arrive, or that's in her own hand.
  claim every neighbor in [result.to.left, result.to.right] {
    if neighbor is some(book) {
      bookcase.places[move.to.place].books.has(book) and book != result.book
    }
  }

  book = bookcase.places[move.from.place].books[move.from.index]
  Directions { book, from: gap_at(bookcase, move.from), to: gap_at(bookcase.after(move), move.to) }
}

// The move's book and each neighbor that it names. Books lie loose in the basket, so none is named
// there.
pub fn Directions.named(self) -> List<Book> {
  var books: List<Book> = [@book]
  for gap in [@from, @to] {
    if gap.spot.place == basket { continue }
    for neighbor in [gap.left, gap.right] {
      if neighbor is some(book) and not books.has(book) { books.push(book) }
    }
  }

  books
}

// A book that stays on its shelf needs no more room than it had.
pub fn Directions.needs_room(self) -> Bool { @to.spot.place != @from.spot.place }

fn gap_at(bookcase: Bookcase, spot: Spot) -> Gap {
  row = bookcase.places[spot.place].books
  Gap { spot, left: row.get(spot.index - 1), right: row.get(spot.index + 1) }
}
