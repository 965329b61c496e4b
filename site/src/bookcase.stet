// Where every book is at one moment, and the one way to change that.
import json { Json }
import ./books { Book, Shelf, Width }

// Place 0 is the basket, so the shelves have the numbers that people give them: 1, 2, 3.
pub const basket = 0

// `index` is how many other books stand to the left.
pub data Spot { place: Size, index: Size }
pub data Move { from: Spot, to: Spot }

pub Spot is Json
pub Move is Json

pub type Bookcase { pub readonly places: List<Shelf>, pub readonly catalog: List<Book> }
  claim @places.size > basket
  // No shelf is overfilled, and nor is the basket.
  claim every place in @places { place.books.sum(book => book.thickness) <= place.width }
  // Every book that was entered is in exactly one place, and no other book is anywhere.
  claim every book: Book {
    sightings(@places, book) == if @catalog.has(book) { 1 } else { 0 }
  }
  // The planner and the page tell books apart by their ids.
  claim have_own_ids(@catalog)

pub spec fn have_own_ids(books: [Book]) -> Bool { books.all_distinct(book => book.id) }

spec fn sightings(places: [Shelf], book: Book) -> Int {
  places.sum(place => place.books.count_of(book))
}

// It's none if a shelf or the basket is overfilled, or a book is listed twice.
pub fn Bookcase.of(shelves: [Shelf], basket_width: Width, in_basket: [Book] = []) -> Bookcase? {
  claim (result is not none)
    == (shelves.all(shelf => shelf.books.sum(book => book.thickness) <= shelf.width)
      and in_basket.sum(book => book.thickness) <= basket_width
      and have_own_ids(shelves.flat_map(shelf => shelf.books) + in_basket))
  claim if result is some(bookcase) {
    bookcase.places == [Shelf { width: basket_width, books: in_basket }] + shelves
      and bookcase.catalog == shelves.flat_map(shelf => shelf.books) + in_basket
  }

  var places: List<Shelf> = [Shelf { width: basket_width, books: in_basket }]
  if places[basket].room() < 0 or shelves.any(shelf => shelf.room() < 0) { return none }
  catalog = shelves.flat_map(shelf => shelf.books) + in_basket
  if has_repeats(catalog) { return none }
  places.extend(shelves)
  prove every book: Book { sightings(places, book) == catalog.count_of(book) } by {
    count_shelf_by_shelf(shelves, book)
  }

  Bookcase { places, catalog }
}

proof fn count_shelf_by_shelf(shelves: [Shelf], book: Book) {
  claim shelves.flat_map(shelf => shelf.books).count_of(book) == sightings(shelves, book)

  if shelves.size > 0 { count_shelf_by_shelf(shelves[..shelves.size - 1], book) }
}

fn has_repeats(catalog: [Book]) -> Bool {
  claim result == not have_own_ids(catalog)
  claim if not result {
    every book: Book { catalog.count_of(book) <= 1 }
  }

  var seen = Set<Int>()
  for at, book in catalog {
    invariant every id: Int {
      seen.has(id) == any earlier in 0..at { catalog[earlier].id == id }
    }

    if seen.has(book.id) { return true }
    seen.add(book.id)
  }

  false
}

pub fn Bookcase.shelves(self) -> [Shelf] { @places[basket + 1..] }

// The shelved books as one would read them: left to right, from the top shelf down.
pub spec fn as_read(bookcase: Bookcase) -> [Book] {
  bookcase.places[1..].flat_map(shelf => shelf.books)
}

pub fn Bookcase.shelved(self) -> List<Book> {
  claim result == as_read(self)
  claim every book in result { @catalog.has(book) } by { count_shelf_by_shelf(@shelves(), book) }

  @shelves().flat_map(shelf => shelf.books)
}

// Every book, with the basket's standing after those on the shelves.
pub spec fn in_line(bookcase: Bookcase) -> [Book] {
  as_read(bookcase) + bookcase.places[basket].books
}

pub fn Bookcase.lined_up(self) -> List<Book> {
  claim result == in_line(self)

  @shelved() + @in_basket()
}

pub proof fn all_are_in_line(bookcase: Bookcase) {
  claim is_permutation(in_line(bookcase), bookcase.catalog)

  prove every book: Book {
    in_line(bookcase).count_of(book) == bookcase.catalog.count_of(book)
  } by {
    count_shelf_by_shelf(bookcase.places[1..], book)
  }
}

pub proof fn all_are_shelved(bookcase: Bookcase) {
  require bookcase.in_basket().is_empty()
  claim is_permutation(as_read(bookcase), bookcase.catalog)
  claim as_read(bookcase).size == bookcase.catalog.size

  all_are_in_line(bookcase)
}

pub fn Bookcase.in_basket(self) -> [Book] {
  claim result == @places[0].books

  @places[basket].books
}

pub fn Bookcase.book_at(self, spot: Spot) -> read Book? {
  claim (result is none)
    == (spot.place >= @places.size or spot.index >= @places[spot.place].books.size)
  claim if result is some(book) { book == @places[spot.place].books[spot.index] }

  (try @places.get(spot.place)).books.get(spot.index)
}

// A book that stays on its shelf needs no room, since it's in the hand while the others slide.
pub fn Bookcase.allows(self, move: Move) -> Bool {
  // Every move is allowed that takes a book which is there to a gap that it fits.
  claim result
    == (@book_at(move.from) is some(book)
      and move.to.place < @places.size
      and fits(book, others(self, move.to.place, move.from), move.to, @places[move.to.place].width))

  book = @book_at(move.from) else return false
  target = @places.get(move.to.place) else return false
  if move.to.place == move.from.place { return move.to.index < target.books.size }
  move.to.index <= target.books.size and book.thickness <= target.room()
}

spec fn fits(book: Book, row: [Book], spot: Spot, width: Int) -> Bool {
  spot.index <= row.size and row.sum(other => other.thickness) + book.thickness <= width
}

pub fn Bookcase.make(edit self, move: Move) {
  proved require @allows(move)
  claim @catalog == old @catalog and @places.size == old @places.size
  claim @book_at(move.to) == (old self).book_at(move.from)

  // The other books keep their places and their order, and no shelf changes its width.
  claim every place in 0..@places.size {
    @places[place].width == old @places[place].width
      and others(self, place, move.to) == others(old self, place, move.from)
  }

  book = @places[move.from.place].books.remove(move.from.index)
  @places[move.to.place].books.insert(move.to.index, book)
}

pub fn Bookcase.after(self, move: Move) -> Bookcase {
  proved require @allows(move)
  claim result.catalog == @catalog and result.places.size == @places.size
  claim result.book_at(move.to) == @book_at(move.from)
  claim every place in 0..@places.size {
    result.places[place].width == @places[place].width
      and others(result, place, move.to) == others(self, place, move.from)
  }

  var next = copy self
  next.make(move)
  next
}

// The books in a place, leaving out the one at `spot`.
pub spec fn others(bookcase: Bookcase, place: Size, spot: Spot) -> [Book] {
  row = bookcase.places[place].books
  if place == spot.place { row[..spot.index] + row[spot.index + 1..] } else { row }
}

pub spec fn holds(bookcase: Bookcase, place: Int, book: Book) -> Bool {
  0 <= place < bookcase.places.size and bookcase.places[place].books.has(book)
}

// A move takes one book from one place to another, and no other book changes places.
pub proof fn only_one_moves(before: Bookcase, move: Move, after: Bookcase, carried: Book) {
  require before.allows(move)
    and after == before.after(move)
    and before.book_at(move.from) == carried
  claim holds(before, move.from.place, carried) and holds(after, move.to.place, carried)
  claim after.places[basket].books.sum(book => book.thickness)
    == before.places[basket].books.sum(book => book.thickness)
      - (if move.from.place == basket { carried.thickness } else { 0 })
      + (if move.to.place == basket { carried.thickness } else { 0 })
  claim every place in 0..before.places.size {
    every book: Book {
      book == carried or holds(after, place, book) == holds(before, place, book)
    }
  }
}
