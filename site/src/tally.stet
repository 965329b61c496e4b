// Counts the whole evening, across its corrections.
part of evening

pub data Tally { moved: Int, untouched: Int }

// The moves that the walk's are numbered on from. A routine for stopping has its own count.
pub fn Evening.moves_before(self) -> Int {
  @earlier.sum(stage => {
    leg = if @emptying is none { stage.tidying } else { stage.emptying }
    Int(leg?.done else 0)
  })
}

// The book for each move that she made. None is known if the saved moves are damaged.
fn Stage.carried(self) -> List<Book> {
  var made = List<Move>()
  for leg in [@tidying, @emptying].filter_map(it => it) {
    if leg.done > leg.moves.size { return [] }
    made.extend(leg.moves[..leg.done])
  }

  start = @library.bookcase() else return []
  Route.possible(start, made)?.carried() else []
}

spec fn has_moved(evening: Evening, id: Int) -> Bool {
  any stage in evening.earlier + [evening.stage()] {
    any book in stage.carried() { book.id == id }
  }
}

// Each book that's here counts once, however often it moved.
pub fn Evening.tally(self) -> Tally {
  claim result.moved == @library.books().count(book => has_moved(self, book.id))
  claim result.moved + result.untouched == @library.books().size

  carried = (@earlier + [@stage()]).flat_map(stage => stage.carried())
  ids = Set.of(carried.map(book => book.id))
  moved = @library.books().count(book => ids.has(book.id))
  Tally { moved, untouched: @library.books().size - moved }
}
