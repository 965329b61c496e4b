// Why a route still works once some books have gone, one move at a time.
part of thinning

// A kept book is found at its thinned spot, and the other kept books stand around it as before.
proof fn finds_book(full: Bookcase, thin: Bookcase, kept: Set<Int>, spot: Spot, book: Book) {
  require is_thinned(full, thin, kept) and full.book_at(spot) == book and kept.has(book.id)
  claim thin.book_at(thinned_spot(full, spot, kept)) == book
  claim every place in 0..full.places.size {
    others(thin, place, thinned_spot(full, spot, kept)) == only(others(full, place, spot), kept)
  }

  splits_row(full.places[spot.place].books, spot.index, kept)
}

proof fn splits_row(row: [Book], at: Size, kept: Set<Int>) {
  require at < row.size
  claim only(row, kept) == only(row[..at], kept) + only([row[at]], kept) + only(row[at + 1..], kept)
  claim only(row[..at] + row[at + 1..], kept) == only(row[..at], kept) + only(row[at + 1..], kept)
}

proof fn skips_step(before: Bookcase, move: Move, after: Bookcase, thin: Bookcase, kept: Set<Int>) {
  require before.allows(move) and after == before.after(move) and is_thinned(before, thin, kept)
  require before.book_at(move.from) is some(book) and not kept.has(book.id)
  claim is_thinned(after, thin, kept)

  splits_row(before.places[move.from.place].books, move.from.index, kept)
  splits_row(after.places[move.to.place].books, move.to.index, kept)
}

proof fn keeps_step(before: Bookcase, move: Move, after: Bookcase, thin: Bookcase, kept: Set<Int>) {
  require before.allows(move) and after == before.after(move) and is_thinned(before, thin, kept)
  require before.book_at(move.from) is some(carried) and kept.has(carried.id)

  spec step = Move {
    from: thinned_spot(before, move.from, kept),
    to: thinned_spot(after, move.to, kept),
  }

  claim thin.allows(step) and is_thinned(after, thin.after(step), kept)
  claim if step.from == step.to { is_thinned(after, thin, kept) }

  book = before.places[move.from.place].books[move.from.index]
  finds_book(before, thin, kept, move.from, book)
  row = after.places[move.to.place].books
  splits_row(row, move.to.index, kept)
  rest = others(thin, move.to.place, step.from)
  prove rest == only(row[..move.to.index], kept) + only(row[move.to.index + 1..], kept)
  prove only(row, kept) == rest[..step.to.index] + [book] + rest[step.to.index..]
  prove thin.allows(step)
  prove thin.after(step).places[move.to.place].books == only(row, kept)
}

proof fn stays_in_order(full: Bookcase, thin: Bookcase, kept: Set<Int>, filing: Filing) {
  require is_thinned(full, thin, kept) and full.in_basket().is_empty()
  require in_order(filing, as_read(full))
  claim in_order(filing, as_read(thin))

  shelf_by_shelf(full.places[1..], thin.places[1..], kept)
  bookcase.all_are_shelved(full)
  any_part_is_in_order(filing, as_read(full), book => kept.has(book.id))
}

proof fn shelf_by_shelf(full: [Shelf], thin: [Shelf], kept: Set<Int>) {
  require thin.size == full.size
    and every at, shelf in full { thin[at].books == only(shelf.books, kept) }
  claim thin.flat_map(shelf => shelf.books) == only(full.flat_map(shelf => shelf.books), kept)

  last = full.size - 1
  if last >= 0 { shelf_by_shelf(full[..last], thin[..last], kept) }
}
