// Why the other moves still work around a book that's put off, one move at a time.
part of postponing

// `now` is as `planned`, but for where that one book stands.
spec fn lags(now: Bookcase, planned: Bookcase, straggler: Straggler) -> Bool {
  now.places.size == planned.places.size
    and now.book_at(straggler.waiting) is some(book)
    and planned.book_at(straggler.placed) == book
    and every place in 0..now.places.size {
      now.places[place].width == planned.places[place].width
        and others(now, place, straggler.waiting) == others(planned, place, straggler.placed)
    }
}

// The books in a place, once the one at `first` has been lifted out, and then the one at `second`.
spec fn without_both(bookcase: Bookcase, place: Size, first: Spot, second: Spot) -> [Book] {
  row = others(bookcase, place, first)
  at = after_taking(second, first).index
  if place == second.place { row[..at] + row[at + 1..] } else { row }
}

proof fn lifts_in_either_order(bookcase: Bookcase, place: Size, one: Spot, other: Spot) {
  require bookcase.book_at(one) is not none and bookcase.book_at(other) is not none
  require one != other and place < bookcase.places.size
  claim without_both(bookcase, place, one, other) == without_both(bookcase, place, other, one)
}

proof fn stays_put(before: Bookcase, move: Move, spot: Spot) {
  require before.allows(move) and before.book_at(spot) is not none and spot != move.from
  claim before.after(move).book_at(after_adding(after_taking(spot, move.from), move.to))
    == before.book_at(spot)
}

proof fn weighs_others(bookcase: Bookcase, place: Size, spot: Spot, book: Book) {
  require bookcase.book_at(spot) == book and place < bookcase.places.size
  claim bookcase.places[place].load()
    == others(bookcase, place, spot).sum(other => other.thickness)
      + (if place == spot.place { book.thickness } else { 0 })
}

// The reworked move takes the same book, and only the straggler's thickness can get in its way.
proof fn finds_book(now: Bookcase, planned: Bookcase, straggler: Straggler, move: Move) {
  require lags(now, planned, straggler) and planned.allows(move) and move.from != straggler.placed

  spec step = straggler.work_around(move).0
  claim now.book_at(step.from) == planned.book_at(move.from)
  claim if not now.allows(step) {
    straggler.placed.place != straggler.waiting.place
      and now.book_at(straggler.waiting) is some(book)
      and planned.after(move).places[straggler.waiting.place].room() < book.thickness
  }

  book = now.places[straggler.waiting.place].books[straggler.waiting.index]
  carried = planned.places[move.from.place].books[move.from.index]
  place = move.to.place
  prove now.book_at(step.from) == carried
  prove others(now, place, straggler.waiting) == others(planned, place, straggler.placed)
  prove step.to.index <= others(now, place, step.from).size
  weighs_others(now, place, straggler.waiting, book)
  weighs_others(planned, place, straggler.placed, book)
  weighs_others(planned, place, move.from, carried)
  weighs_others(planned.after(move), place, move.to, carried)
}

proof fn keeps_lagging(now: Bookcase, planned: Bookcase, straggler: Straggler, move: Move) {
  require lags(now, planned, straggler) and planned.allows(move) and move.from != straggler.placed
  require now.allows(straggler.work_around(move).0)

  spec step = straggler.work_around(move).0
  spec next = straggler.work_around(move).1
  claim lags(now.after(step), planned.after(move), next)
  claim now.after(step).book_at(next.waiting) == now.book_at(straggler.waiting)

  (made, meant) = (now.after(step), planned.after(move))
  finds_book(now, planned, straggler, move)
  stays_put(now, step, straggler.waiting)
  stays_put(planned, move, straggler.placed)

  // Leaving either of the two books aside, the other one's spots agree.
  prove after_taking(step.from, straggler.waiting) == after_taking(move.from, straggler.placed)
  prove after_taking(step.to, next.waiting) == after_taking(move.to, next.placed)
  prove after_taking(next.waiting, step.to) == after_taking(straggler.waiting, step.from)
  prove after_taking(next.placed, move.to) == after_taking(straggler.placed, move.from)
  prove every place in 0..now.places.size {
    others(made, place, next.waiting) == others(meant, place, next.placed)
  } by {
    lifts_in_either_order(now, place, straggler.waiting, step.from)
    lifts_in_either_order(planned, place, straggler.placed, move.from)
    lifts_in_either_order(made, place, next.waiting, step.to)
    lifts_in_either_order(meant, place, next.placed, move.to)
    prove without_both(now, place, straggler.waiting, step.from)
      == without_both(planned, place, straggler.placed, move.from)
    prove without_both(made, place, step.to, next.waiting)
      == without_both(now, place, step.from, straggler.waiting)
    prove without_both(meant, place, move.to, next.placed)
      == without_both(planned, place, move.from, straggler.placed)
    splits(made, place, next.waiting, step.to)
    splits(meant, place, next.placed, move.to)  // The carried book goes back into both rows alike.
  }
}

proof fn splits(bookcase: Bookcase, place: Size, first: Spot, second: Spot) {
  require bookcase.book_at(first) is not none and bookcase.book_at(second) is not none
  require first != second and place < bookcase.places.size

  spec rest = without_both(bookcase, place, first, second)
  spec at = after_taking(second, first).index
  claim others(bookcase, place, first)
    == if place == second.place {
      rest[..at] + [bookcase.places[place].books[second.index]] + rest[at..]
    } else {
      rest
    }
}

proof fn catches_up(now: Bookcase, planned: Bookcase, straggler: Straggler) {
  require lags(now, planned, straggler)

  spec last = Move { from: straggler.waiting, to: straggler.placed }
  claim now.allows(last) and now.after(last).places == planned.places
}

pub proof fn starts_afresh(before: Route, after: Route, entered: Route) {
  require puts_first_last(before, after)
  require entered.start.places == after.start.places and entered.moves == after.moves
  claim puts_first_last(before, entered)
  claim every book: Book { not is_touched(entered, book) or is_touched(before, book) }

  goes_by_places(after.start, entered.start, after.moves)
  prove every at in 0..after.moves.size { errand(entered, at) == errand(after, at) } by {
    goes_by_places(after.start, entered.start, after.moves[..at])
  }
}
