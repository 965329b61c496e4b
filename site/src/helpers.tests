import ./bookcase { Bookcase, Move, Spot }
import ./books { Book, Shelf, Thickness, Width }
import ./filing { Filing, Language }

// Draws a bookcase from text. Each shelf is its width and its books, and "c3" is a book with the
// title "c" that's 3 mm thick.
pub fn bookcase_of(basket_width: Width, shelves: [(Width, Str)]) -> Bookcase {
  var rows = List<Shelf>(), id = 0
  for (width, words) in shelves {
    var row = Shelf { width }
    for word in words.words() {
      thickness = Thickness.of(word[1..].to_int() else 0) else panic("no thickness")
      row.books.push(Book { id, author: "", title: word[..1], language: 0, thickness })
      id += 1
    }

    rows.push(row)
  }

  Bookcase.of(rows, basket_width) else panic("a shelf is overfilled")
}

// The titles in each place, with the basket first, as in "c|ab|d".
pub fn picture(bookcase: Bookcase) -> Text {
  bookcase.places.map(place => place.books.map(book => book.title).join("")).join("|")
}

pub fn move(from: (Size, Size), to: (Size, Size)) -> Move {
  Move { from: Spot { place: from.0, index: from.1 }, to: Spot { place: to.0, index: to.1 } }
}

pub fn a_to_z() -> Filing {
  Filing.of([Language { id: 0, name: "English", alphabet: "abcdefghijklmnopqrstuvwxyz" }])
}

// With four titles and three thicknesses, copies and tight fits are both common.
pub data SmallBook { title: u8, thickness: u8, shelf: u8 }

// Up to `limit` books on three shelves, each of which has from 0 to 2 mm to spare.
pub fn small_bookcase(books: [SmallBook], spare: [u8; 3], basket: Width, limit: Size) -> Bookcase {
  var rows: List<(Int, Text)> = spare.map(room => (Int(room) % 3, ""))
  for book in books[..min(books.size, limit)] {
    thickness = Int(book.thickness) % 3 + 1
    edit row = rows[Int(book.shelf) % 3]
    row.0 += thickness
    row.1 += " {Char(book.title % 4 + 'a')}{thickness}"
  }

  bookcase_of(basket, rows.map(row => (Width(row.0), row.1[..])))
}
