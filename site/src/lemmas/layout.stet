// Why no arrangement in order lets more books stay than the best division does.
part of layout

spec fn describes(row: Row, shelf: Shelf, edition_of: Map<Int, Size>) -> Bool {
  row.width == shelf.width
    and row.editions.size == shelf.books.size
    and every at, book in shelf.books { edition_of.get(book.id) == row.editions[at] }
}

// The first division lets at least this many books stay.
spec fn Shortlist.keeps(self, staying: Int) -> Bool {
  @divisions.size > 0 and @divisions[0].staying >= staying
}

spec fn editions_in(slots: [Slot]) -> [Size] { slots.map(slot => slot.edition) }

spec fn fits(slots: [Slot], row: Row) -> Bool { slots.sum(slot => slot.thickness) <= row.width }

// There's a way to share the slots out among the rows, in order, that fits them and lets at least
// this many books stay.
spec fn can_keep(rows: [Row], slots: [Slot], staying: Int) -> Bool {
  decreases rows.size

  row = rows.last() else return slots.is_empty() and staying == 0
  any start in 0..=slots.size {
    fits(slots[start..], row)
      and can_keep(
        rows[..rows.size - 1],
        slots[..start],
        max(staying - longest_run(row.editions, editions_in(slots[start..])), 0),
      )
  }
}

spec fn are_best(best: [Shortlist], rows: [Row], slots: [Slot]) -> Bool {
  best.size == slots.size + 1 and every end in 0..=slots.size {
    every staying: Size {
      if can_keep(rows, slots[..end], staying) { best[end].keeps(staying) }
    }
  }
}

// Wherever the row could end if it began at `start`, the best division so far has been tried.
spec fn is_carried_on(
  before: Shortlist,
  row: Row,
  slots: [Slot],
  start: Int,
  next: [Shortlist],
) -> Bool {
  require 0 <= start and next.size == slots.size + 1

  every end in start..=slots.size { was_tried(before, row, slots[start..end], next[end]) }
}

spec fn was_tried(before: Shortlist, row: Row, wanted: [Slot], next: Shortlist) -> Bool {
  if before.divisions.size > 0 and fits(wanted, row) {
    next.keeps(before.divisions[0].staying + longest_run(row.editions, editions_in(wanted)))
  } else {
    true
  }
}

spec fn is_no_worse(after: Shortlist, before: Shortlist) -> Bool {
  before.divisions.is_empty() or after.keeps(before.divisions[0].staying)
}

proof fn stay_best(best: [Shortlist], next: [Shortlist], rows: [Row], slots: [Slot]) {
  require rows.size > 0 and are_best(best, rows[..rows.size - 1], slots) and next.size == best.size
  require every start in 0..=slots.size {
    is_carried_on(best[start], rows[rows.size - 1], slots, start, next)
  }

  claim are_best(next, rows, slots)
}

// `tidy` is these shelves with the slots filled in order, and none overfilled.
spec fn is_shared_out(
  shelves: [Shelf],
  slots: [Slot],
  edition_of: Map<Int, Size>,
  tidy: [Shelf],
) -> Bool {
  tidy.size == shelves.size
    and fills(tidy.flat_map(shelf => shelf.books), slots, edition_of)
    and every at, shelf in tidy { shelf.books.sum(book => book.thickness) <= shelves[at].width }
}

// Any tidy arrangement is one of the divisions that were weighed.
proof fn is_a_division(
  rows: [Row],
  slots: [Slot],
  edition_of: Map<Int, Size>,
  shelves: [Shelf],
  tidy: [Shelf],
  staying: Int,
) {
  require rows.size == shelves.size
    and rows.size == tidy.size
    and 0 <= staying <= in_common(shelves, tidy)
  require fills(tidy.flat_map(shelf => shelf.books), slots, edition_of)
  require every at, shelf in tidy {
    describes(rows[at], shelves[at], edition_of)
      and shelf.books.sum(book => book.thickness) <= rows[at].width
  }

  decreases rows.size
  claim can_keep(rows, slots, staying)

  if rows.is_empty() { return }
  last = rows.size - 1
  above = tidy[..last].flat_map(shelf => shelf.books)
  start = above.size
  copies_only_help(
    shelves[last].books,
    tidy[last].books,
    rows[last].editions,
    editions_in(slots[start..]),
    edition_of,
  )
  rest = max(staying - longest_run(rows[last].editions, editions_in(slots[start..])), 0)
  is_a_division(rows[..last], slots[..start], edition_of, shelves[..last], tidy[..last], rest)
}

proof fn copies_only_help(
  one: [Book],
  other: [Book],
  ones: [Size],
  others: [Size],
  edition_of: Map<Int, Size>,
) {
  require one.size == ones.size and every at, book in one { edition_of.get(book.id) == ones[at] }
  require other.size == others.size
    and every at, book in other { edition_of.get(book.id) == others[at] }
  decreases one.size + other.size
  claim longest_run(one, other) <= longest_run(ones, others)

  if one.is_empty() or other.is_empty() { return }
  (left, right) = (one.size - 1, other.size - 1)
  copies_only_help(one[..left], other, ones[..left], others, edition_of)
  copies_only_help(one, other[..right], ones, others[..right], edition_of)
  copies_only_help(one[..left], other[..right], ones[..left], others[..right], edition_of)
}

proof fn common_is_bounded(shelves: [Shelf], tidy: [Shelf]) {
  claim in_common(shelves, tidy) <= tidy.flat_map(shelf => shelf.books).size

  if shelves.size > 0 and tidy.size > 0 {
    common_is_bounded(shelves[..shelves.size - 1], tidy[..tidy.size - 1])
  }
}

spec fn label_of(
  order: CopyOrder,
  filing: Filing,
  books: [Book],
  edition_of: Map<Int, Size>,
  book: Book,
) -> Label {
  Label {
    place: (filed_as(filing, book), turn(order, books, book)),
    slot: Slot { edition: edition_of.get(book.id) else 0, thickness: Size(book.thickness) },
  }
}

// Once the copies' order is chosen, books can only be in order in one way, apart from editions.
proof fn one_order(
  order: CopyOrder,
  filing: Filing,
  books: [Book],
  edition_of: Map<Int, Size>,
  labels: [Label],
  sorted: [Label],
  tidy: [Book],
) {
  require are_numbered(books, filing, edition_of)
  require labels.size == books.size and every at, book in books {
    labels[at] == label_of(order, filing, books, edition_of, book)
  }

  require is_permutation(sorted, labels) and is_ascending(sorted)
  require is_sorted(order, filing, books, tidy)
  claim fills(tidy, sorted.map(label => label.slot), edition_of)

  permutation_map(tidy, books, book => label_of(order, filing, books, edition_of, book))
  prove labels == books.map(book => label_of(order, filing, books, edition_of, book))
  prove every book in tidy { books.has(book) }
  permutation_sorted(
    sorted,
    tidy.map(book => label_of(order, filing, books, edition_of, book)),
    (a, b) => a.place < b.place,
  )
}
