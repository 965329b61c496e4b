// Counts the whole evening, across its corrections.
part of evening

pub data Tally { moved: Int, untouched: Int }

// The moves that the walk's are numbered on from. A routine for stopping has its own count.
pub fn Evening.moves_before(self) -> Int {
  @earlier.stages.sum(stage => {
    leg = if @emptying is none { stage.tidying } else { stage.emptying }
    Int(leg?.done else 0)
  })
}

// The id of the book in each move that she made. None is known if the saved moves are damaged.
fn Stage.carried(self) -> List<Int> {
  var made = List<Move>()
  for leg in [@tidying, @emptying].filter_map(it => it) {
    if leg.done > leg.moves.size { return [] }
    made.extend(leg.moves[..leg.done])
  }

  start = @library.bookcase() else return []
  Route.possible(start, made)?.carried().map(book => book.id) else []
}

spec fn has_moved(evening: Evening, id: Int) -> Bool {
  evening.stage().carried().has(id) or any stage in evening.earlier.stages { stage.carried.has(id) }
}

// Each book that's here counts once, however often it moved.
pub fn Evening.tally(self) -> Tally {
  claim result.moved == @library.books().count(book => has_moved(self, book.id))
  claim result.moved + result.untouched == @library.books().size

  ids = Set.of(@earlier.stages.flat_map(stage => stage.carried) + @stage().carried())
  moved = @library.books().count(book => ids.has(book.id))
  Tally { moved, untouched: @library.books().size - moved }
}
