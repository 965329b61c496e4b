// Decides where every book ends up. The order is fixed, so the only choice is where one shelf ends
// and the next begins. A book is left untouched if it's in its shelf's longest run.
import ./bookcase { Bookcase, basket }
import ./books { Book }
import ./filing { CallNumber, Filing }
import ./run { Run }

// `home` is the shelf that the book ends on.
pub data Berth { book: Book, home: Size, stays: Bool }

// Every book, in the final order.
pub data Layout { berths: List<Berth> }

pub fn Layout.staying(self) -> Size { @berths.count(berth => berth.stays) }

// The final order. Slots with the same `edition` hold copies that can stand in for each other.
data Slot { edition: Size, thickness: Int }

// A shelf, with the positions of each edition's copies on it.
data Row { width: Int, books: List<Book>, positions: Map<Size, List<Size>> }

// A way to fill the first few shelves, by the slot at which each one ends.
data Division { ends: List<Size> = [], staying: Int = 0, unevenness: Int = 0 }

// Up to `count` layouts, beginning with one that leaves the most books untouched. There are none if
// the books, once they're in order, don't fit the shelves.
pub fn best_layouts(bookcase: Bookcase, filing: Filing, count: Size) -> List<Layout> {
  (slots, edition_of) = final_order(bookcase.shelved(), filing)
  rows = bookcase.shelves().map(shelf => {
    var positions = Map<Size, List<Size>>()
    for at, book in shelf.books { positions.get_or_insert(edition_of[book.id], []).push(at) }
    Row { width: shelf.width, books: shelf.books, positions }
  })

  best_divisions(rows, slots, count).map(division => lay_out(rows, slots, edition_of, division))
}

// Returns the slots, and each book's edition by its id.
fn final_order(books: [Book], filing: Filing) -> (List<Slot>, Map<Int, Size>) {
  sorted = books.map(book => (filing.call_number(book), book.id)).sorted()
  var slots = List<Slot>(), edition_of = Map<Int, Size>()
  for at, (call_number, id) in sorted {
    is_copy = at > 0 and sorted[at - 1].0 == call_number
    edition = if is_copy { slots[at - 1].edition } else { at }
    slots.push(Slot { edition, thickness: call_number.thickness })
    edition_of[id] = edition
  }

  (slots, edition_of)
}

// Works down the shelves. `best[n]` has the best ways to put the first n books on those so far.
fn best_divisions(rows: [Row], slots: [Slot], count: Size) -> List<Division> {
  var best = List.filled(slots.size + 1, List<Division>())
  best[0].push(Division {})
  for row in rows {
    var next = List.filled(slots.size + 1, List<Division>())
    for start, divisions in best {
      if not divisions.is_empty() { fill_row(row, slots, start, divisions, count, edit next) }
    }

    best = next
  }

  best[slots.size]
}

// Carries each division on by one shelf, with every number of books that fits there.
fn fill_row(
  row: Row,
  slots: [Slot],
  start: Size,
  divisions: [Division],
  count: Size,
  edit next: List<List<Division>>,
) {
  var run = Run(), room = row.width
  for end in start..=slots.size {
    for division in divisions {
      consider(edit next[end], division, end, run.length(), room, count)
    }

    slot = slots.get(end) else break
    room -= slot.thickness
    if room < 0 { break }
    if row.positions.get(slot.edition) is some(positions) { run.offer(end, positions) }
  }
}

// Between divisions that touch as few books, the one that spreads the spare room evenly wins. It
// looks tidier, and leaves room to work on every shelf.
fn consider(
  edit best: List<Division>,
  before: Division,
  end: Size,
  run_length: Size,
  room: Int,
  count: Size,
) {
  (staying, unevenness) = (before.staying + run_length, before.unevenness + room * room)
  rank = best.partition_point(other => (-other.staying, other.unevenness) <= (-staying, unevenness))
  if rank >= count { return }
  best.insert(rank, Division { ends: before.ends + [end], staying, unevenness })
  best.truncate(count)
}

fn lay_out(rows: [Row], slots: [Slot], edition_of: Map<Int, Size>, division: Division) -> Layout {
  var homes = List<Size>(), keepers = Map<Size, Book>(), movers = Map<Size, List<Book>>()
  for at, row in rows {
    var run = Run()
    for slot in homes.size..division.ends[at] {
      homes.push(basket + 1 + at)
      if row.positions.get(slots[slot].edition) is some(positions) { run.offer(slot, positions) }
    }

    slot_at = Map.of(run.matches(), found => (found.position, found.slot))
    for position, book in row.books {
      match slot_at.get(position) {
        some(slot) => keepers[slot] = book
        none => movers.get_or_insert(edition_of[book.id], []).push(book)
      }
    }
  }

  var berths = List<Berth>()
  for slot, home in homes {
    book = keepers.get(slot) else movers[slots[slot].edition].remove(0)
    berths.push(Berth { book, home, stays: keepers.has(slot) })
  }

  Layout { berths }
}
