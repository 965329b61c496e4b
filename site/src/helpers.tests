import random
import ./bookcase { Bookcase, Move, Spot }
import ./books { Book, Shelf, Thickness, Width }
import ./filing { Filing, Language }
import ./library { Library }
import ./planner
import ./route { Plan, Route }

// Draws a bookcase from text. Each shelf is its width and its books, and "c3" is a book with the
// title "c" that's 3 mm thick.
pub fn bookcase_of(basket_width: Width, shelves: [(Width, Str)]) -> Bookcase {
  var rows = List<Shelf>(), id = 0
  for (width, words) in shelves {
    var row = Shelf { width }
    for word in words.words() {
      thickness = Thickness.of(word[1..].to_int() else 0) else panic("no thickness")
      row.books.push(Book { id, author: "", title: word[..1], language: 0, thickness })
      id += 1
    }

    rows.push(row)
  }

  Bookcase.of(rows, basket_width) else panic("a shelf is overfilled")
}

// The titles in each place, with the basket first, as in "c|ab|d".
pub fn picture(bookcase: Bookcase) -> Text {
  bookcase.places.map(place => place.books.map(book => book.title).join("")).join("|")
}

// The picture after each move.
pub fn story(route: Route) -> List<Text> {
  List.filled_by(route.moves.size, at => picture(route.after(at + 1)))
}

pub fn move(from: (Size, Size), to: (Size, Size)) -> Move {
  Move { from: Spot { place: from.0, index: from.1 }, to: Spot { place: to.0, index: to.1 } }
}

const english = Language { id: 0, name: "English", alphabet: "abcdefghijklmnopqrstuvwxyz" }

pub fn a_to_z() -> Filing { Filing.of([english]) }

// These books as they'd be entered, with English as the only language.
pub fn library_of(bookcase: Bookcase) -> Library {
  Library {
    languages: [english],
    shelves: bookcase.shelves(),
    basket: bookcase.places[0].width,
    in_basket: bookcase.in_basket(),
  }
}

// With four titles and three thicknesses, copies and tight fits are both common.
pub data SmallBook { title: u8, thickness: u8, shelf: u8 }

// Up to `limit` books on three shelves, each of which has from 0 to 2 mm to spare.
pub fn small_bookcase(books: [SmallBook], spare: [u8; 3], basket: Width, limit: Size) -> Bookcase {
  var rows: List<(Int, Text)> = spare.map(room => (Int(room) % 3, ""))
  for book in books[..min(books.size, limit)] {
    thickness = Int(book.thickness) % 3 + 1
    edit row = rows[Int(book.shelf) % 3]
    row.0 += thickness
    row.1 += " {Char(book.title % 4 + 'a')}{thickness}"
  }

  bookcase_of(basket, rows.map(row => (Width(row.0), row.1[..])))
}

// Books of 1 to 5 cm, as guessed to the half centimeter or as measured with a ruler.
pub const guessed: [Thickness] = [10, 15, 20, 20, 25, 25, 30, 35, 40, 50]
pub const measured: [Thickness] = [11, 13, 15, 17, 20, 22, 25, 27, 31, 36, 42, 48]

// A library of real size, whose books would fit in order with `spare` mm left on each shelf. Then
// `swaps` times, two books change places if they can.
pub fn jumbled(
  seed: Int,
  shelves: Size,
  spare: Int,
  basket: Width,
  swaps: Int,
  thicknesses: [Thickness] = guessed,
) -> Bookcase {
  var rng = random.new(u64(seed)), rows = List<Shelf>(), id = 0
  for _ in 0..shelves {
    var books = List<Book>()
    for _ in 0..20 {
      thickness = thicknesses[rng.below(thicknesses.size)]
      books.push(Book { id, author: "", title: "{id}", language: 0, thickness })
      id += 1
    }

    rows.push(Shelf { width: Width(books.sum(book => book.thickness) + spare), books })
  }

  for _ in 0..swaps {
    (one, other) = (rng.below(shelves), rng.below(shelves))
    (here, there) = (rng.below(20), rng.below(20))
    (first, second) = (copy rows[one].books[here], copy rows[other].books[there])
    growth = second.thickness - first.thickness
    if one != other and (growth > rows[one].room() or -growth > rows[other].room()) { continue }
    rows[one].books[here] = second
    rows[other].books[there] = first
  }

  Bookcase.of(rows, basket) else panic("a shelf is overfilled")
}

pub fn planned(bookcase: Bookcase) -> Plan {
  :ready(found, _) = planner.plan(bookcase, a_to_z()) else panic("no plan was found")
  found
}

// The same shelves, with these books in the basket, which is made wider by as much.
pub fn with_returns(bookcase: Bookcase, words: Str) -> Bookcase {
  returns = bookcase_of(0, [(10_000, words)]).catalog
    .map(book => Book { ..book, id: bookcase.catalog.size + book.id })
  width = Width(bookcase.places[0].width + returns.sum(book => book.thickness))
  Bookcase.of(bookcase.shelves(), width, in_basket: returns) else panic("an id is taken")
}
