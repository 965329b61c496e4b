// A list has no ids, but the evening knows by them which books she has moved. So when a list
// replaces the library, each of its books gets the id of the known book that it stands for.
import ./bookcase { have_own_ids }
import ./books { Book, Shelf }
import ./library { Library, everything }

// Where a book is listed. The row is none for one that has been removed.
data Line { book: Book, row: Size?, index: Size }

// The surest matches are made first, so that copies aren't mixed up.
type Likeness = unchanged | moved | remeasured | renamed

fn is_like(line: Line, known: Line, likeness: Likeness) -> Bool {
  (book, other) = (line.book, known.book)
  has_name = book.title == other.title and book.author == other.author
  has_rest = book.language == other.language and book.thickness == other.thickness
  match likeness {
    :unchanged => has_name and has_rest and line.row == known.row
    :moved => has_name and has_rest
    :remeasured => has_name
    :renamed => has_rest
      and (line.row, line.index) == (known.row, known.index)
      and (book.title == other.title or (book.author == other.author and book.author != ""))
  }
}

// These are in the order of `all_books`.
fn lines_of(library: Library) -> List<Line> {
  var lines = List<Line>()
  for at, shelf in library.shelves {
    for index, book in shelf.books { lines.push(Line { book, row: at + 2, index }) }
  }

  for index, book in library.in_basket { lines.push(Line { book, row: 0, index }) }
  for index, book in library.out { lines.push(Line { book, row: 1, index }) }
  lines
}

// The known ids, by the position of the line that each goes to.
fn matches(lines: [Line], take known: List<Line>) -> Map<Size, Int> {
  var ids = Map<Size, Int>()
  for likeness in Likeness.all {
    for at, line in lines {
      if ids.has(at) { continue }
      id = known.first_where(other => is_like(line, other, likeness))?.book.id else continue
      known.retain(other => other.book.id != id)
      ids[at] = id
    }
  }

  ids
}

// A book gets the id that's wanted for it, or else a new one, counting on from `last_id`.
fn numbered(books: [Book], wanted: Map<Size, Int>, last_id: Int) -> List<Book> {
  claim have_own_ids(result) and result.size == books.size
  claim every at, book in result { book == Book { ..books[at], id: book.id } }

  var done = List<Book>(), next = last_id + 1
  for at, book in books {
    invariant next > last_id and every other in done { other.id < next }

    if wanted.get(at) is some(id) and id <= last_id and done.all(other => other.id != id) {
      done.push(Book { ..book, id })
    } else {
      done.push(Book { ..book, id: next })
      next += 1
    }
  }

  done
}

// `former` has the books that were in the library earlier this evening.
pub fn with_known_ids(listed: Library, before: Library, former: [Book]) -> Library {
  claim have_own_ids(everything(result)) and everything(result).size == everything(listed).size
  claim every at, book in everything(result) {
    book == Book { ..everything(listed)[at], id: book.id }
  }

  known = lines_of(before) + former.map(book => Line { book, row: none, index: 0 })
  last_id = known.map(line => line.book.id).max() else 0
  books = numbered(listed.all_books(), matches(lines_of(listed), known), last_id)

  var shelves = List<Shelf>(), dealt = 0
  for shelf in listed.shelves {
    invariant 0 <= dealt <= books.size and shelves.flat_map(row => row.books) == books[..dealt]

    shelves.push(Shelf { ..shelf, books: books[dealt..dealt + shelf.books.size] })
    dealt += shelf.books.size
  }

  here = dealt + listed.in_basket.size
  Library { ..listed, shelves, in_basket: books[dealt..here], out: books[here..] }
}
