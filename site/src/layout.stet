// Decides where every book ends up. The order is fixed, so the only choice is where one shelf ends
// and the next begins. A book is left untouched if it's in its shelf's longest run.
import ./bookcase { Bookcase, all_are_shelved, as_read, basket, have_own_ids }
import ./books { Book, Shelf }
import ./filing { CallNumber, Filing, filed_as, in_order }
import ./run { Run, longest_run }

// `home` is the shelf that the book ends on.
pub data Berth { book: Book, home: Size, stays: Bool }

// Every book, in the final order.
pub data Layout { berths: List<Berth> }

pub fn Layout.staying(self) -> Size { @berths.count(berth => berth.stays) }

// The final order. Slots with the same `edition` hold copies that can stand in for each other.
data Slot { edition: Size, thickness: Size }

// A shelf, with the edition of each book, and the positions of each edition's copies.
type Row { width: Int, books: List<Book>, editions: List<Size>, positions: Map<Size, List<Size>> }
  claim every at, edition in @editions { @positions.get(edition) is some(found) and found.has(at) }

fn Row.of(shelf: Shelf, edition_of: Map<Int, Size>) -> Row {
  claim describes(result, shelf, edition_of)

  editions = shelf.books.map(book => edition_of[book.id])
  var positions = Map<Size, List<Size>>()
  for at, edition in editions {
    invariant every earlier in 0..at {
      positions.get(editions[earlier]) is some(found) and found.has(earlier)
    }

    positions.get_or_insert(edition, []).push(at)
  }

  Row { width: shelf.width, books: shelf.books, editions, positions }
}

// A way to fill the first few shelves, by the slot at which each one ends.
data Division { ends: List<Size> = [], staying: Int = 0, unevenness: Int = 0 }

// The best few divisions of some number of books.
type Shortlist { divisions: List<Division> = [] }
  claim every division in @divisions { division.staying <= @divisions[0].staying }

// The first division lets at least this many books stay.
spec fn Shortlist.keeps(self, staying: Int) -> Bool {
  @divisions.size > 0 and @divisions[0].staying >= staying
}

spec fn editions_in(slots: [Slot]) -> [Size] { slots.map(slot => slot.edition) }

spec fn fits(slots: [Slot], row: Row) -> Bool { slots.sum(slot => slot.thickness) <= row.width }

// There's a way to share the slots out among the rows, in order, that fits them and lets at least
// this many books stay.
spec fn can_keep(rows: [Row], slots: [Slot], staying: Int) -> Bool {
  decreases rows.size

  row = rows.last() else return slots.is_empty() and staying == 0
  any start in 0..=slots.size {
    fits(slots[start..], row)
      and can_keep(
        rows[..rows.size - 1],
        slots[..start],
        max(staying - longest_run(row.editions, editions_in(slots[start..])), 0),
      )
  }
}

// `tidy` has the same books on the same shelves, all in order. Its basket may be of any width.
pub spec fn is_tidied(bookcase: Bookcase, filing: Filing, tidy: Bookcase) -> Bool {
  tidy.catalog == bookcase.catalog
    and tidy.places.size == bookcase.places.size
    and (every place in 1..tidy.places.size {
      tidy.places[place].width == bookcase.places[place].width
    })
    and tidy.in_basket().is_empty()
    and in_order(filing, as_read(tidy))
}

// The most books that could stay put in getting from one arrangement to the other.
pub spec fn in_common(shelves: [Shelf], tidy: [Shelf]) -> Int {
  claim result >= 0

  if shelves.is_empty() or tidy.is_empty() { return 0 }
  in_common(shelves[..shelves.size - 1], tidy[..tidy.size - 1])
    + longest_run(shelves[shelves.size - 1].books, tidy[tidy.size - 1].books)
}

// Up to `count` layouts, beginning with one that leaves the most books untouched, and how many that
// is. It's none if the books, once they're in order, don't fit the shelves.
pub fn best_layouts(bookcase: Bookcase, filing: Filing, count: Size) -> (List<Layout>, Int)? {
  require count > 0 and bookcase.in_basket().is_empty()
  claim every tidy: Bookcase {
    if is_tidied(bookcase, filing, tidy) {
      result is some((_, most)) and in_common(bookcase.places[1..], tidy.places[1..]) <= most
    }
  }

  proof all_are_shelved(bookcase)
  (slots, edition_of) = final_order(bookcase.shelved(), filing)
  rows = bookcase.shelves().map(shelf => Row.of(shelf, edition_of))
  best = best_divisions(rows, slots, count)
  prove every tidy: Bookcase {
    if is_tidied(bookcase, filing, tidy) {
      best.keeps(in_common(bookcase.places[1..], tidy.places[1..]))
    }
  } by {
    all_are_shelved(tidy)

    is_a_division(
      rows,
      slots,
      edition_of,
      bookcase.places[1..],
      tidy.places[1..],
      in_common(bookcase.places[1..], tidy.places[1..]),
    )
    common_is_bounded(bookcase.places[1..], tidy.places[1..])
  }

  most = (try best.divisions.first()).staying
  (best.divisions.map(division => lay_out(rows, slots, edition_of, division)), most)
}

spec fn describes(row: Row, shelf: Shelf, edition_of: Map<Int, Size>) -> Bool {
  row.width == shelf.width
    and row.editions.size == shelf.books.size
    and every at, book in shelf.books { edition_of.get(book.id) == row.editions[at] }
}

// Each of the books can serve as the slot at its position.
spec fn fills(books: [Book], slots: [Slot], edition_of: Map<Int, Size>) -> Bool {
  books.size == slots.size and every at, book in books {
    edition_of.get(book.id) == slots[at].edition and book.thickness == slots[at].thickness
  }
}

proof fn common_is_bounded(shelves: [Shelf], tidy: [Shelf]) {
  claim in_common(shelves, tidy) <= shelves.flat_map(shelf => shelf.books).size

  if shelves.size > 0 and tidy.size > 0 {
    common_is_bounded(shelves[..shelves.size - 1], tidy[..tidy.size - 1])
  }
}

// Any tidy arrangement is one of the divisions that were weighed.
proof fn is_a_division(
  rows: [Row],
  slots: [Slot],
  edition_of: Map<Int, Size>,
  shelves: [Shelf],
  tidy: [Shelf],
  staying: Int,
) {
  require rows.size == shelves.size
    and rows.size == tidy.size
    and 0 <= staying <= in_common(shelves, tidy)
  require fills(tidy.flat_map(shelf => shelf.books), slots, edition_of)
  require every at, shelf in tidy {
    describes(rows[at], shelves[at], edition_of)
      and shelf.books.sum(book => book.thickness) <= rows[at].width
  }

  decreases rows.size
  claim can_keep(rows, slots, staying)

  if rows.is_empty() { return }
  last = rows.size - 1
  above = tidy[..last].flat_map(shelf => shelf.books)
  start = above.size
  copies_only_help(
    shelves[last].books,
    tidy[last].books,
    rows[last].editions,
    editions_in(slots[start..]),
    edition_of,
  )
  rest = max(staying - longest_run(rows[last].editions, editions_in(slots[start..])), 0)
  is_a_division(rows[..last], slots[..start], edition_of, shelves[..last], tidy[..last], rest)
}

proof fn copies_only_help(
  one: [Book],
  other: [Book],
  ones: [Size],
  others: [Size],
  edition_of: Map<Int, Size>,
) {
  require one.size == ones.size and every at, book in one { edition_of.get(book.id) == ones[at] }
  require other.size == others.size
    and every at, book in other { edition_of.get(book.id) == others[at] }
  decreases one.size + other.size
  claim longest_run(one, other) <= longest_run(ones, others)

  if one.is_empty() or other.is_empty() { return }
  (left, right) = (one.size - 1, other.size - 1)
  copies_only_help(one[..left], other, ones[..left], others, edition_of)
  copies_only_help(one, other[..right], ones, others[..right], edition_of)
  copies_only_help(one[..left], other[..right], ones[..left], others[..right], edition_of)
}

// Returns the slots, and each book's edition by its id.
fn final_order(books: [Book], filing: Filing) -> (List<Slot>, Map<Int, Size>) {
  proved require have_own_ids(books)
  claim every tidy: List<Book> {
    if is_permutation(tidy, books) and in_order(filing, tidy) { fills(tidy, result.0, result.1) }
  }

  var sorted = books.map(book => (filing.call_number(book), book.id))
  spec labels = sorted
  sort_labels(edit sorted)

  (slots, edition_of) = number_editions(sorted)
  prove every tidy: List<Book> {
    if is_permutation(tidy, books) and in_order(filing, tidy) { fills(tidy, slots, edition_of) }
  } by {
    one_order(books, filing, labels, sorted, tidy)
  }

  (slots, edition_of)
}

// Apart from copies, books can only be in order in one way.
proof fn one_order(
  books: [Book],
  filing: Filing,
  labels: [(CallNumber, Int)],
  sorted: [(CallNumber, Int)],
  tidy: [Book],
) {
  require labels.size == books.size
    and every at, book in books { labels[at].0 == filed_as(filing, book) }
  require is_permutation(sorted, labels) and is_ascending(sorted)
  require is_permutation(tidy, books) and in_order(filing, tidy)
  claim tidy.size == sorted.size
    and every at, book in tidy { filed_as(filing, book) == sorted[at].0 }

  permutation_map(sorted, labels, label => label.0)
  permutation_map(tidy, books, book => filed_as(filing, book))
  prove labels.map(label => label.0) == books.map(book => filed_as(filing, book))
  permutation_sorted(
    sorted.map(label => label.0),
    tidy.map(book => filed_as(filing, book)),
    (a, b) => a < b,
  )
}

spec fn is_ascending(sorted: [(CallNumber, Int)]) -> Bool {
  every later in 0..sorted.size {
    every earlier in 0..later { sorted[earlier].0 <= sorted[later].0 }
  }
}

fn sort_labels(edit labels: List<(CallNumber, Int)>) {
  claim is_ascending(labels) and is_permutation(labels, old labels)

  labels.sort_with((a, b) => a.0 < b.0)
}

// Copies stand together, and their edition is the position of the first.
fn number_editions(sorted: [(CallNumber, Int)]) -> (List<Slot>, Map<Int, Size>) {
  proved require is_ascending(sorted) and sorted.all_distinct(label => label.1)
  claim are_numbered(sorted, result.0, result.1)

  var slots = List<Slot>(), edition_of = Map<Int, Size>()
  for at, (call_number, id) in sorted {
    invariant are_numbered(sorted[..at], slots, edition_of)

    is_copy = at > 0 and sorted[at - 1].0 == call_number
    edition = if is_copy { slots[at - 1].edition } else { at }
    slots.push(Slot { edition, thickness: Size(call_number.thickness) })
    edition_of[id] = edition
  }

  (slots, edition_of)
}

spec fn are_numbered(
  sorted: [(CallNumber, Int)],
  slots: [Slot],
  edition_of: Map<Int, Size>,
) -> Bool {
  slots.size == sorted.size
    and (every at, slot in slots {
      slot.thickness == sorted[at].0.thickness and edition_of.get(sorted[at].1) == slot.edition
    })
    and every later in 0..slots.size {
      every earlier in 0..later {
        sorted[earlier].0 != sorted[later].0 or slots[earlier].edition == slots[later].edition
      }
    }
}

// Works down the shelves. `best[n]` has the best ways to put the first n books on those so far.
fn best_divisions(rows: [Row], slots: [Slot], count: Size) -> Shortlist {
  require count > 0
  claim every staying: Size {
    if can_keep(rows, slots, staying) { result.keeps(staying) }
  }

  var best = List.filled(slots.size + 1, Shortlist {})
  best[0] = Shortlist { divisions: [Division {}] }
  for at, row in rows {
    // No way to fill the shelves so far keeps more books than the first on its shortlist.
    invariant are_best(best, rows[..at], slots)

    next = add_row(best, row, slots, count)
    proof stay_best(best, next, rows[..at + 1], slots)
    best = next
  }

  best[slots.size]
}

spec fn are_best(best: [Shortlist], rows: [Row], slots: [Slot]) -> Bool {
  best.size == slots.size + 1 and every end in 0..=slots.size {
    every staying: Size {
      if can_keep(rows, slots[..end], staying) { best[end].keeps(staying) }
    }
  }
}

proof fn stay_best(best: [Shortlist], next: [Shortlist], rows: [Row], slots: [Slot]) {
  require rows.size > 0 and are_best(best, rows[..rows.size - 1], slots) and next.size == best.size
  require every start in 0..=slots.size {
    is_carried_on(best[start], rows[rows.size - 1], slots, start, next)
  }

  claim are_best(next, rows, slots)
}

// Wherever the row could end if it began at `start`, the best division so far has been tried.
spec fn is_carried_on(
  before: Shortlist,
  row: Row,
  slots: [Slot],
  start: Int,
  next: [Shortlist],
) -> Bool {
  require 0 <= start and next.size == slots.size + 1

  every end in start..=slots.size { was_tried(before, row, slots[start..end], next[end]) }
}

spec fn was_tried(before: Shortlist, row: Row, wanted: [Slot], next: Shortlist) -> Bool {
  if before.divisions.size > 0 and fits(wanted, row) {
    next.keeps(before.divisions[0].staying + longest_run(row.editions, editions_in(wanted)))
  } else {
    true
  }
}

spec fn is_no_worse(after: Shortlist, before: Shortlist) -> Bool {
  before.divisions.is_empty() or after.keeps(before.divisions[0].staying)
}

fn add_row(best: [Shortlist], row: Row, slots: [Slot], count: Size) -> List<Shortlist> {
  require count > 0 and best.size == slots.size + 1
  claim result.size == best.size
    and every start in 0..=slots.size { is_carried_on(best[start], row, slots, start, result) }

  var next = List.filled(slots.size + 1, Shortlist {})
  for start, shortlist in best {
    if not shortlist.divisions.is_empty() {
      fill_row(row, slots, start, shortlist, count, edit next)
    }
  }

  next
}

// Carries each division on by one shelf, with every number of books that fits there.
fn fill_row(
  row: Row,
  slots: [Slot],
  start: Size,
  before: Shortlist,
  count: Size,
  edit next: List<Shortlist>,
) {
  require count > 0 and start <= slots.size and next.size == slots.size + 1
  claim next.size == old next.size
    and every end in 0..next.size { is_no_worse(next[end], (old next)[end]) }
  claim is_carried_on(before, row, slots, start, next)

  var run = Run(), room = row.width
  for end in start..=slots.size {
    invariant next.size == old next.size
      and every other in 0..next.size { is_no_worse(next[other], (old next)[other]) }
    invariant every earlier in start..end {
      was_tried(before, row, slots[start..earlier], next[earlier])
    }

    invariant room == row.width - slots[start..end].sum(slot => slot.thickness)
    invariant run.is_longest(row.editions, editions_in(slots[start..end]))

    next[end].consider_all(before, end, run.length(), room, count)
    slot = slots.get(end) else break
    room -= slot.thickness
    if room < 0 {
      prove every later in end + 1..=slots.size { not fits(slots[start..later], row) }
      break
    }

    if row.positions.get(slot.edition) is some(positions) { run.offer(end, positions) }
  }
}

fn Shortlist.consider_all(
  edit self,
  before: Shortlist,
  end: Size,
  run_length: Size,
  room: Int,
  count: Size,
) {
  require count > 0
  claim is_no_worse(self, old self)
  claim if before.divisions.size > 0 { @keeps(before.divisions[0].staying + run_length) }

  for division in before.divisions { @consider(division, end, run_length, room, count) }
}

// Between divisions that touch as few books, the one that spreads the spare room evenly wins. It
// looks tidier, and leaves room to work on every shelf.
fn Shortlist.consider(
  edit self,
  before: Division,
  end: Size,
  run_length: Size,
  room: Int,
  count: Size,
) {
  require count > 0
  claim is_no_worse(self, old self) and @keeps(before.staying + run_length)

  (staying, unevenness) = (before.staying + run_length, before.unevenness + room * room)
  rank = @divisions.partition_point(
    other => (-other.staying, other.unevenness) <= (-staying, unevenness)
  )
  if rank >= count { return }
  @divisions.insert(rank, Division { ends: before.ends + [end], staying, unevenness })
  @divisions.truncate(count)
}

fn lay_out(rows: [Row], slots: [Slot], edition_of: Map<Int, Size>, division: Division) -> Layout {
  var homes = List<Size>(), keepers = Map<Size, Book>(), movers = Map<Size, List<Book>>()
  for at, row in rows {
    var run = Run()
    for slot in homes.size..division.ends[at] {
      homes.push(basket + 1 + at)
      if row.positions.get(slots[slot].edition) is some(positions) { run.offer(slot, positions) }
    }

    slot_at = Map.of(run.matches(), found => (found.position, found.slot))
    for position, book in row.books {
      match slot_at.get(position) {
        some(slot) => keepers[slot] = book
        none => movers.get_or_insert(edition_of[book.id], []).push(book)
      }
    }
  }

  var berths = List<Berth>()
  for slot, home in homes {
    book = keepers.get(slot) else movers[slots[slot].edition].remove(0)
    berths.push(Berth { book, home, stays: keepers.has(slot) })
  }

  Layout { berths }
}
