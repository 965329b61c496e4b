// Why books never take up less of the bookcase than a Packer says.
part of packing

// How far these books reach, in this order.
pub spec fn packed(shelves: [Shelf], start: Reach, row: [Thickness]) -> Reach {
  last = row.last() else return start
  packed(shelves, start, row[..row.size - 1]).after(shelves, last)
}

pub spec fn is_least(reach: Reach, shelves: [Shelf], start: Reach, copies: [Thickness]) -> Bool {
  every row: List<Thickness> {
    if is_permutation(row, copies) { reach <= packed(shelves, start, row) }
  }
}

// No order of the copies that ends with this thickness reaches less far.
spec fn is_least_with(
  last: Thickness,
  reach: Reach,
  shelves: [Shelf],
  start: Reach,
  copies: [Thickness],
) -> Bool {
  every row: List<Thickness> {
    if is_permutation(row, copies) and row.last() == last { reach <= packed(shelves, start, row) }
  }
}

proof fn ends_with(shelves: [Shelf], start: Reach, copies: [Thickness], at: Size, before: Reach) {
  require at < copies.size and is_least(before, shelves, start, copies[..at] + copies[at + 1..])
  claim is_least_with(copies[at], before.after(shelves, copies[at]), shelves, start, copies)
}

proof fn one_book_keeps_lead(shelves: [Shelf], early: Reach, late: Reach, thickness: Thickness) {
  require early <= late
  claim early.after(shelves, thickness) <= late.after(shelves, thickness)
}

// If some books take up no more than `first` does, that's still so once `row` follows them.
pub proof fn keeps_lead(shelves: [Shelf], reach: Reach, first: [Thickness], row: [Thickness]) {
  require reach <= packed(shelves, Reach {}, first)
  claim packed(shelves, reach, row) <= packed(shelves, Reach {}, first + row)

  last = row.last() else return
  rest = row[..row.size - 1]
  keeps_lead(shelves, reach, first, rest)
  one_book_keeps_lead(
    shelves,
    packed(shelves, reach, rest),
    packed(shelves, Reach {}, first + rest),
    last,
  )
}

pub spec fn thicknesses_of(books: [Book]) -> [Thickness] { books.map(book => book.thickness) }

// Books that stand on the first few shelves reach no further than those when they're packed.
pub proof fn shelved_books_fit(shelves: [Shelf], tidy: [Shelf]) {
  require tidy.size <= shelves.size
  require every at, shelf in tidy { shelf.books.sum(book => book.thickness) <= shelves[at].width }
  claim packed(shelves, Reach {}, thicknesses_of(tidy.flat_map(shelf => shelf.books)))
    <= Reach { shelf: tidy.size }

  last = tidy.last() else return
  above = tidy[..tidy.size - 1]
  shelved_books_fit(shelves, above)
  row_fits(shelves, above.size, thicknesses_of(above.flat_map(shelf => shelf.books)), last.books)
}

proof fn row_fits(shelves: [Shelf], shelf: Size, first: [Thickness], row: [Book]) {
  require shelf < shelves.size and row.sum(book => book.thickness) <= shelves[shelf].width
  require packed(shelves, Reach {}, first) <= Reach { shelf }

  spec reach = packed(shelves, Reach {}, first + thicknesses_of(row))
  claim reach.shelf < shelf
    or (reach.shelf == shelf and reach.load <= row.sum(book => book.thickness))

  last = row.last() else return
  rest = row[..row.size - 1]
  row_fits(shelves, shelf, first, rest)
  prove first + thicknesses_of(row) == first + thicknesses_of(rest) + [last.thickness]
  prove reach
    == packed(shelves, Reach {}, first + thicknesses_of(rest)).after(shelves, last.thickness)
  prove rest.sum(book => book.thickness) >= 0
}
