// The stages that corrections have replaced. All of it is saved at every move, and a browser only
// has room for a few megabytes, so each book is written once, and a stage names it by its position.
part of evening

pub data Archive { books: List<Book> = [], stages: List<PackedStage> = [] }

// `carried` has the id of the book in each move that she made. `books_before` is how many books the
// archive had without this stage.
pub data PackedStage {
  languages: List<Language>,
  shelves: List<PackedShelf>,
  basket: PackedShelf,
  out: List<Size>,
  tidying: PackedLeg?,
  emptying: PackedLeg?,
  carried: List<Int>,
  books_before: Size,
}

pub data PackedShelf { width: Width, books: List<Size> }
pub data PackedLeg { moves: List<(Size, Size, Size, Size)>, done: Size }

pub Archive is Json
pub PackedStage is Json
pub PackedShelf is Json
pub PackedLeg is Json

fn Archive.push(edit self, stage: Stage) {
  // Packing loses nothing, of this stage or of those before it.
  claim @last() == stage and @without_last() == old self
  claim @stages.last() is some(packed) and packed.carried == stage.carried()

  books_before = @books.size
  @books.extend(stage.library.all_books().filter(book => not @books.has(book)))
  @stages.push(stage.packed(@books, books_before))
}

// It's none if there's no stage, or the last one is damaged.
fn Archive.last(self) -> Stage? { (try @stages.last()).unpacked(@books) }

fn Archive.without_last(take self) -> Archive {
  if @stages.pop() is some(packed) { @books.truncate(packed.books_before) }
  self
}

fn Stage.packed(self, books: [Book], books_before: Size) -> PackedStage {
  claim result.unpacked(books) == self
  claim result.books_before == books_before and result.carried == @carried()

  PackedStage {
    languages: @library.languages,
    shelves: packed_shelves(@library.shelves, books),
    basket: PackedShelf { width: @library.basket, books: positions(@library.in_basket, books) },
    out: positions(@library.out, books),
    tidying: @tidying?.packed(),
    emptying: @emptying?.packed(),
    carried: @carried(),
    books_before,
  }
}

fn PackedStage.unpacked(self, books: [Book]) -> Stage? {
  library = Library {
    languages: @languages,
    shelves: try unpacked_shelves(@shelves, books),
    basket: @basket.width,
    in_basket: try look_up(@basket.books, books),
    out: try look_up(@out, books),
  }

  Stage { library, tidying: @tidying?.unpacked(), emptying: @emptying?.unpacked() }
}

fn packed_shelves(shelves: [Shelf], books: [Book]) -> List<PackedShelf> {
  claim unpacked_shelves(result, books) == shelves

  shelves.map(shelf => PackedShelf { width: shelf.width, books: positions(shelf.books, books) })
}

fn unpacked_shelves(packed: [PackedShelf], books: [Book]) -> List<Shelf>? {
  claim (result is none) == any shelf in packed { look_up(shelf.books, books) is none }
  claim if result is some(found) {
    found.size == packed.size and every at, shelf in found {
      shelf.width == packed[at].width and look_up(packed[at].books, books) == shelf.books
    }
  }

  var shelves = List<Shelf>()
  for shelf in packed {
    shelves.push(Shelf { width: shelf.width, books: try look_up(shelf.books, books) })
  }

  shelves
}

fn positions(row: [Book], books: [Book]) -> List<Size> {
  claim look_up(result, books) == row

  row.map(book => books.find(book) else panic("the archive has every book"))
}

fn look_up(row: [Size], books: [Book]) -> List<Book>? {
  if row.any(at => at >= books.size) { return none }
  row.map(at => books[at])
}

fn Leg.packed(self) -> PackedLeg {
  claim result.unpacked() == self and result.done == @done

  moves = @moves.map(move => (move.from.place, move.from.index, move.to.place, move.to.index))
  PackedLeg { moves, done: @done }
}

fn PackedLeg.unpacked(self) -> Leg {
  moves = @moves.map(move => {
    Move { from: Spot { place: move.0, index: move.1 }, to: Spot { place: move.2, index: move.3 } }
  })

  Leg { moves, done: @done }
}
