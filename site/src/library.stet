// What the volunteer has entered. Unlike a Bookcase, it may be half finished or not add up.
import json { Json }
import unicode
import ./bookcase { Bookcase }
import ./books { Book, Shelf, Width }
import ./filing { Filing, Language }

pub data Library { languages: List<Language>, shelves: List<Shelf>, basket: Width }

pub Library is Json

pub fn Library.books(self) -> List<Book> { @shelves.flat_map(shelf => shelf.books) }

pub fn Library.bookcase(self) -> Bookcase? { Bookcase.of(@shelves, @basket) }

pub fn Library.filing(self) -> Filing { Filing.of(@languages) }

pub fn Library.language_name(self, id: Int) -> Text {
  @languages.first_where(language => language.id == id)?.name else "Unknown"
}

pub fn Library.language_named(self, name: Str) -> Int? {
  @languages.first_where(language => unicode.name_key(language.name) == unicode.name_key(name))?.id
}

// The basket, which is empty, and then the shelves.
pub fn Library.places(self) -> List<Shelf> { [Shelf { width: @basket }] + @shelves }
