// What the volunteer has entered. Unlike a Bookcase, it may be half finished or not add up.
import json { Json }
import unicode
import ./alphabet { Alphabet }
import ./bookcase { Bookcase }
import ./books { Book, Shelf, Width }
import ./filing { Filing, Language }

pub data Library {
  languages: List<Language>,
  shelves: List<Shelf>,
  basket: Width,
  in_basket: List<Book> = [],
  out: List<Book> = [],
}

pub Library is Json

// The books that are here. Those that are out are in no plan or count.
pub fn Library.books(self) -> List<Book> { @shelves.flat_map(shelf => shelf.books) + @in_basket }

pub spec fn everything(library: Library) -> [Book] {
  library.shelves.flat_map(shelf => shelf.books) + library.in_basket + library.out
}

pub fn Library.all_books(self) -> List<Book> {
  claim result == everything(self)

  @books() + @out
}

pub fn Library.bookcase(self) -> Bookcase? { Bookcase.of(@shelves, @basket, in_basket: @in_basket) }

pub fn Library.arranged_as(take self, now: Bookcase) -> Library {
  Library { ..self, shelves: now.shelves(), in_basket: now.in_basket() }
}

pub fn Library.filing(self) -> Filing { Filing.of(@languages) }

pub fn Library.language_name(self, id: Int) -> Text {
  @languages.first_where(language => language.id == id)?.name else "Unknown"
}

pub fn Library.language_named(self, name: Str) -> Int? {
  @languages.first_where(language => unicode.name_key(language.name) == unicode.name_key(name))?.id
}

// The basket, and then the shelves.
pub fn Library.places(self) -> List<Shelf> {
  [Shelf { width: @basket, books: @in_basket }] + @shelves
}

spec fn changes_only_books(before: Library, after: Library) -> Bool {
  after.languages == before.languages
    and after.basket == before.basket
    and after.shelves.size == before.shelves.size
    and every at, shelf in before.shelves { after.shelves[at].width == shelf.width }
}

// The books in the basket, which is place 0, or on a shelf.
spec fn row_at(library: Library, place: Int) -> [Book] {
  require 0 <= place <= library.shelves.size

  if place == 0 { library.in_basket } else { library.shelves[place - 1].books }
}

fn Library.row(self, place: Size) -> edit List<Book> {
  if place == bookcase.basket { @in_basket } else { @shelves[place - 1].books }
}

// Gives the book an id of its own, and stands it at the right end of the place. It mustn't pass for
// one of the `former` books, which she may have moved this evening.
pub fn Library.add_book(edit self, place: Size, book: Book, former: [Book]) {
  require place <= @shelves.size
  claim changes_only_books(old self, self) and @out == old @out
  claim row_at(self, place).last() is some(added)
    and added == Book { ..book, id: added.id }
    and (every other in (old self).all_books() + former { other.id != added.id })
    and every at in 0..=@shelves.size {
      row = row_at(old self, at)
      row_at(self, at) == if at == place { row + [added] } else { row }
    }

  id = ((@all_books() + former).map(other => other.id).max() else 0) + 1
  @row(place).push(Book { ..book, id })
}

pub fn Library.update_book(edit self, book: Book) {
  claim @out == old @out
  claim changes_only_books(old self, self) and every at in 0..=@shelves.size {
    row_at(self, at).size == row_at(old self, at).size
      and every index, other in row_at(old self, at) {
        row_at(self, at)[index] == if other.id == book.id { book } else { other }
      }
  }

  for edit shelf in @shelves { shelf.books = updated(shelf.books, book) }
  @in_basket = updated(@in_basket, book)
}

fn updated(row: [Book], book: Book) -> List<Book> {
  row.map(other => if other.id == book.id { book } else { other })
}

// The book is gone from the shelves and the basket, and the others there are as they were.
spec fn takes_away(before: Library, after: Library, id: Int) -> Bool {
  changes_only_books(before, after) and every at in 0..=before.shelves.size {
    row_at(after, at) == row_at(before, at).filter(book => book.id != id)
  }
}

fn Library.take_away(edit self, id: Int) {
  claim takes_away(old self, self, id) and @out == old @out

  for edit shelf in @shelves { shelf.books.retain(book => book.id != id) }
  @in_basket.retain(book => book.id != id)
}

pub fn Library.remove_book(edit self, id: Int) {
  claim takes_away(old self, self, id) and @out == (old @out).filter(book => book.id != id)

  @take_away(id)
  @out.retain(book => book.id != id)
}

// The book goes to Out, and nothing else changes.
pub spec fn lends(before: Library, after: Library, id: Int) -> Bool {
  here = before.shelves.flat_map(shelf => shelf.books) + before.in_basket
  lent = here.first_where(other => other.id == id) else return after == before
  takes_away(before, after, id) and after.out == before.out + [lent]
}

pub fn Library.mark_out(edit self, id: Int) {
  claim lends(old self, self, id)

  book = copy (@books().first_where(other => other.id == id) else return)
  @take_away(id)
  @out.push(book)
}

pub fn Library.hand_back(edit self, id: Int) {
  claim if (old @out).first_where(other => other.id == id) is some(returned) {
    changes_only_books(old self, self)
      and @shelves == old @shelves
      and @in_basket == old @in_basket + [returned]
      and @out == (old @out).filter(other => other.id != id)
  } else {
    self == old self
  }

  book = copy (@out.first_where(other => other.id == id) else return)
  @out.retain(other => other.id != id)
  @in_basket.push(book)
}

// This corrects the record of where a book stands now, so it needn't fit.
pub fn Library.move_book(edit self, id: Int, place: Size, index: Size) {
  // Dragging a book neither loses nor doubles it, and leaves the others as they were.
  claim @out == old @out
  claim if (old self).books().first_where(other => other.id == id) is some(moved) {
    place <= @shelves.size
      and changes_only_books(old self, self)
      and every at in 0..=@shelves.size {
        rest = row_at(old self, at).filter(other => other.id != id)
        if at == place {
          index <= rest.size and row_at(self, at) == rest[..index] + [moved] + rest[index..]
        } else {
          row_at(self, at) == rest
        }
      }
  } else {
    self == old self
  }

  book = copy (@books().first_where(other => other.id == id) else return)
  @take_away(id)
  @row(place).insert(index, book)
}

// The place has this width, and nothing else changes.
pub spec fn resizes(before: Library, after: Library, place: Size, width: Int) -> Bool {
  after == Library { ..before, shelves: after.shelves, basket: after.basket }
    and after.basket == (if place == 0 { width } else { before.basket })
    and after.shelves.size == before.shelves.size
    and every at, shelf in before.shelves {
      after.shelves[at].books == shelf.books
        and after.shelves[at].width == if at + 1 == place { width } else { shelf.width }
    }
}

pub fn Library.set_width(edit self, place: Size, width: Width) {
  claim resizes(old self, self, place, width)

  if place == bookcase.basket { @basket = width } else { @shelves[place - 1].width = width }
}

// A new shelf is most likely as wide as the one above it.
pub fn Library.add_shelf(edit self) {
  @shelves.push(Shelf { width: @shelves.last()?.width else 600 })
}

pub fn Library.clear_shelves(edit self) {
  for edit shelf in @shelves { shelf.books.clear() }
  @in_basket.clear()
  @out.clear()
}

pub fn Library.books_in(self, language: Int) -> Int {
  @books().count(book => book.language == language)
}

pub fn Library.unused_language_id(self) -> Int {
  claim every language in @languages { language.id != result }

  (@languages.map(language => language.id).max() else 0) + 1
}

// A language whose id is new goes last.
pub fn Library.put_language(edit self, language: Language) {
  match @languages.find_where(other => other.id == language.id) {
    some(at) => @languages[at] = language
    none => @languages.push(language)
  }
}

// Every book needs its language, even while it's out, and a new book needs one to choose.
pub fn Library.can_remove_language(self, id: Int) -> Bool {
  claim result == (@languages.size > 1 and every book in @all_books() { book.language != id })

  @all_books().all(book => book.language != id) and @languages.size > 1
}

// Why this language can't be saved, if it can't.
pub fn Library.objection_to(self, language: Language) -> Text? {
  // An alphabet that's accepted gives each of its letters one place.
  claim if result is none {
    letters = Alphabet.read(language.alphabet).letters
    letters.size > 0 and letters.all_distinct(letter => letter.spelling)
  }

  if language.name.is_empty() { return "The language needs a name." }
  if @language_named(language.name) is some(id) and id != language.id {
    return "{@language_name(id)} is already listed."
  }

  alphabet = Alphabet.read(language.alphabet)
  if alphabet.letters.is_empty() { return "Enter the alphabet's letters, in order." }
  alphabet.repeated().map(letter => "“{letter}” is in the alphabet twice.")
}

// The books that use a letter which their language's alphabet lacks, each with the first such
// letter. That's often a Latin letter typed for the Cyrillic one that looks the same.
pub fn Library.misspelled(self) -> List<(Book, Text)> {
  alphabets = Map.of(@languages, language => (language.id, Alphabet.read(language.alphabet)))
  @books().filter_map(book => {
    strays = (try alphabets.get(book.language)).strays("{book.author} {book.title}")
    (book, try strays.first())
  })
}
