// Turns transfers between shelves into moves to exact spots. A book that reaches its own shelf goes
// straight to its place among the books that have settled there, so that it needn't move again.
import ./bookcase { Bookcase, Move, Spot }
import ./floor { Transfer }
import ./layout { Layout }

// A book is known by its slot in the layout. The settled books on a shelf are always in order.
pub type Placer {
  rows: List<List<Size>>,
  homes: List<Size>,
  is_settled: List<Bool>,
  pub readonly moves: List<Move> = [],
}

pub fn Placer.new(bookcase: Bookcase, layout: Layout) -> Placer {
  var slot_of = Map<Int, Size>()
  for slot, berth in layout.berths { slot_of[berth.book.id] = slot }
  Placer {
    rows: bookcase.places.map(place => place.books.map(book => slot_of[book.id])),
    homes: layout.berths.map(berth => berth.home),
    is_settled: layout.berths.map(berth => berth.stays),
  }
}

// A book that's only passing through waits at the right end.
pub fn Placer.carry(edit self, transfer: Transfer) {
  from = @find(transfer.book)
  _ = @rows[from.place].remove(from.index)

  is_home = transfer.to == @homes[transfer.book]
  index = if is_home { @index_at_home(transfer.book) } else { @rows[transfer.to].size }
  @rows[transfer.to].insert(index, transfer.book)
  @is_settled[transfer.book] = is_home

  to = Spot { place: transfer.to, index }
  if to != from { @moves.push(Move { from, to }) }
}

// Moves along their shelves the books that have been on the right one all along.
pub fn Placer.settle_the_rest(edit self) {
  for book in 0..@homes.size {
    if not @is_settled[book] { @carry(Transfer { book, to: @homes[book] }) }
  }
}

fn Placer.find(self, book: Size) -> Spot {
  for place, row in @rows {
    if row.find(book) is some(index) { return Spot { place, index } }
  }

  panic("every book is somewhere")
}

fn Placer.index_at_home(self, book: Size) -> Size {
  row = @rows[@homes[book]]
  before = row.find_last_where(other => @is_settled[other] and other < book) else return 0
  before + 1
}
