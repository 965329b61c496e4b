// What the volunteer has entered. Unlike a Bookcase, it may be half finished or not add up.
import json { Json }
import unicode
import ./bookcase { Bookcase }
import ./books { Book, Shelf, Width }
import ./filing { Filing, Language }

pub data Library { languages: List<Language>, shelves: List<Shelf>, basket: Width }

pub Library is Json

pub fn Library.books(self) -> List<Book> { @shelves.flat_map(shelf => shelf.books) }

pub fn Library.bookcase(self) -> Bookcase? { Bookcase.of(@shelves, @basket) }

pub fn Library.filing(self) -> Filing { Filing.of(@languages) }

pub fn Library.language_name(self, id: Int) -> Text {
  @languages.first_where(language => language.id == id)?.name else "Unknown"
}

pub fn Library.language_named(self, name: Str) -> Int? {
  @languages.first_where(language => unicode.name_key(language.name) == unicode.name_key(name))?.id
}

// The basket, which is empty, and then the shelves.
pub fn Library.places(self) -> List<Shelf> { [Shelf { width: @basket }] + @shelves }

// Gives the book an id of its own, and stands it at the right end of the shelf.
pub fn Library.add_book(edit self, shelf: Size, book: Book) {
  id = (@books().map(other => other.id).max() else 0) + 1
  @shelves[shelf].books.push(Book { ..book, id })
}

pub fn Library.update_book(edit self, book: Book) {
  for edit shelf in @shelves {
    for edit other in shelf.books {
      if other.id == book.id { other = book }
    }
  }
}

pub fn Library.remove_book(edit self, id: Int) {
  for edit shelf in @shelves { shelf.books.retain(book => book.id != id) }
}

// This corrects the record of where a book stands now, so it needn't fit.
pub fn Library.move_book(edit self, id: Int, shelf: Size, index: Size) {
  book = copy (@books().first_where(other => other.id == id) else return)
  @remove_book(id)
  @shelves[shelf].books.insert(index, book)
}

// A new shelf is most likely as wide as the one above it.
pub fn Library.add_shelf(edit self) {
  @shelves.push(Shelf { width: @shelves.last()?.width else 600 })
}
