// Decides where every book ends up. Once the copies' order is chosen, the only choice is where one
// shelf ends and the next begins. A book is left untouched if it's in its shelf's longest run.
import ./bookcase {
  Bookcase, all_are_in_line, all_are_shelved, as_read, basket, have_own_ids, in_line,
}
import ./books { Book, Shelf, Thickness }
import ./filing { CallNumber, Filing, filed_as, in_order, order_carries }
import ./packing {
  Packer, Reach, are_too_many, is_least, keeps_lead, packed, shelved_books_fit, thicknesses_of,
}
import ./run { Run, longest_run }

part editions, dividing, reordering, lemmas/layout, lemmas/reordering

// `home` is the shelf that the book ends on.
pub data Berth { book: Book, home: Size, stays: Bool }

// Every book, in the final order.
pub data Layout { berths: List<Berth> }

pub fn Layout.staying(self) -> Size { @berths.count(berth => berth.stays) }

// The best layouts for one order of the copies. The first lets `most` books stay.
pub data Candidate { layouts: List<Layout>, most: Int }

// `tidy` has the same books on the same shelves, all in order. Its basket may be of any width.
pub spec fn is_tidied(bookcase: Bookcase, filing: Filing, tidy: Bookcase) -> Bool {
  tidy.catalog == bookcase.catalog
    and tidy.places.size == bookcase.places.size
    and (every place in 1..tidy.places.size {
      tidy.places[place].width == bookcase.places[place].width
    })
    and tidy.in_basket().is_empty()
    and in_order(filing, as_read(tidy))
}

// The most books that could stay put in getting from one arrangement to the other.
pub spec fn in_common(shelves: [Shelf], tidy: [Shelf]) -> Int {
  claim result >= 0

  if shelves.is_empty() or tidy.is_empty() { return 0 }
  in_common(shelves[..shelves.size - 1], tidy[..tidy.size - 1])
    + longest_run(shelves[shelves.size - 1].books, tidy[tidy.size - 1].books)
}

// Up to `count` layouts for each simple order of the copies in which the books fit the shelves.
pub fn simple_layouts(bookcase: Bookcase, filing: Filing, count: Size) -> List<Candidate> {
  require count > 0
  claim every tidy: Bookcase {
    if is_tidied(bookcase, filing, tidy)
        and has_simple_order(filing, in_line(bookcase), as_read(tidy)) {
      any candidate in result {
        in_common(bookcase.places[1..], tidy.places[1..]) <= candidate.most
      }
    }
  }

  proof all_are_in_line(bookcase)
  (orders, edition_of) = simple_orders(bookcase.lined_up(), filing)
  prove every tidy: Bookcase {
    if is_tidied(bookcase, filing, tidy)
        and has_simple_order(filing, in_line(bookcase), as_read(tidy)) {
      any slots in orders { fills(as_read(tidy), slots, edition_of) }
    }
  } by {
    all_are_shelved(tidy)
  }

  orders.filter_map(
    slots => share_out(bookcase.shelves(), bookcase.in_basket(), slots, edition_of, count)
  )
}

// It's none if the books don't fit the shelves in this order.
fn share_out(
  shelves: [Shelf],
  in_basket: [Book],
  slots: [Slot],
  edition_of: Map<Int, Size>,
  count: Size,
) -> Candidate? {
  require count > 0
  claim every tidy: List<Shelf> {
    if is_shared_out(shelves, slots, edition_of, tidy) {
      result is some(candidate) and in_common(shelves, tidy) <= candidate.most
    }
  }

  rows = shelves.map(shelf => Row.of(shelf, edition_of))
  best = best_divisions(rows, slots, count)
  prove every tidy: List<Shelf> {
    if is_shared_out(shelves, slots, edition_of, tidy) { best.keeps(in_common(shelves, tidy)) }
  } by {
    is_a_division(rows, slots, edition_of, shelves, tidy, in_common(shelves, tidy))
    common_is_bounded(shelves, tidy)
  }

  most = (try best.divisions.first()).staying
  Candidate {
    layouts: best.divisions.map(division => lay_out(rows, in_basket, slots, edition_of, division)),
    most,
  }
}

fn lay_out(
  rows: [Row],
  in_basket: [Book],
  slots: [Slot],
  edition_of: Map<Int, Size>,
  division: Division,
) -> Layout {
  var homes = List<Size>(), keepers = Map<Size, Book>(), movers = Map<Size, List<Book>>()
  for at, row in rows {
    var run = Run()
    for slot in homes.size..division.ends[at] {
      homes.push(basket + 1 + at)
      if row.positions.get(slots[slot].edition) is some(positions) { run.offer(slot, positions) }
    }

    slot_at = Map.of(run.matches(), found => (found.position, found.slot))
    for position, book in row.books {
      match slot_at.get(position) {
        some(slot) => keepers[slot] = book
        none => movers.get_or_insert(edition_of[book.id], []).push(book)
      }
    }
  }

  for book in in_basket { movers.get_or_insert(edition_of[book.id], []).push(book) }

  var berths = List<Berth>()
  for slot, home in homes {
    book = keepers.get(slot) else movers[slots[slot].edition].remove(0)
    berths.push(Berth { book, home, stays: keepers.has(slot) })
  }

  Layout { berths }
}
