// The stages that corrections have replaced. All of it is saved at every move, and a browser only
// has room for a few megabytes, so each book is written once, and a stage names it by its position.
part of evening

pub data Archive { books: List<Book> = [], stages: List<PackedStage> = [] }

// `carried` has the id of the book in each move that she made. `books_before` is how many books the
// archive had without this stage.
pub data PackedStage {
  languages: List<Language>,
  shelves: List<PackedShelf>,
  basket: PackedShelf,
  out: List<Size>,
  tidying: PackedLeg?,
  emptying: PackedLeg?,
  carried: List<Int>,
  books_before: Size,
}

pub data PackedShelf { width: Width, books: List<Size> }
pub data PackedLeg { moves: List<(Size, Size, Size, Size)>, done: Size }

pub Archive is Json
pub PackedStage is Json
pub PackedShelf is Json
pub PackedLeg is Json

fn Archive.push(edit self, stage: Stage) {
  // Packing loses nothing, of this stage or of those before it.
  claim @last() == stage and @without_last() == old self

  (library, books_before) = (stage.library, @books.size)
  @books.extend(library.all_books().filter(book => not @books.has(book)))
  @stages.push(PackedStage {
    languages: library.languages,
    shelves: library.shelves.map(shelf => PackedShelf {
      width: shelf.width,
      books: positions(shelf.books, @books),
    }),
    basket: PackedShelf { width: library.basket, books: positions(library.in_basket, @books) },
    out: positions(library.out, @books),
    tidying: stage.tidying?.packed(),
    emptying: stage.emptying?.packed(),
    carried: stage.carried(),
    books_before,
  })
}

// It's none if there's no stage, or the last one is damaged.
fn Archive.last(self) -> Stage? {
  packed = try @stages.last()
  var shelves = List<Shelf>()
  for shelf in packed.shelves {
    shelves.push(Shelf { width: shelf.width, books: try look_up(shelf.books, @books) })
  }

  library = Library {
    languages: packed.languages,
    shelves,
    basket: packed.basket.width,
    in_basket: try look_up(packed.basket.books, @books),
    out: try look_up(packed.out, @books),
  }

  Stage { library, tidying: packed.tidying?.unpacked(), emptying: packed.emptying?.unpacked() }
}

fn Archive.without_last(take self) -> Archive {
  if @stages.pop() is some(packed) { @books.truncate(packed.books_before) }
  self
}

fn positions(row: [Book], books: [Book]) -> List<Size> {
  row.map(book => books.find(book) else panic("the archive has every book"))
}

fn look_up(row: [Size], books: [Book]) -> List<Book>? {
  if row.any(at => at >= books.size) { return none }
  row.map(at => books[at])
}

fn Leg.packed(self) -> PackedLeg {
  moves = @moves.map(move => (move.from.place, move.from.index, move.to.place, move.to.index))
  PackedLeg { moves, done: @done }
}

fn PackedLeg.unpacked(self) -> Leg {
  moves = @moves.map(move => {
    Move { from: Spot { place: move.0, index: move.1 }, to: Spot { place: move.2, index: move.3 } }
  })

  Leg { moves, done: @done }
}
