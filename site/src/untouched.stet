// What is proved about the books that a route never picks up.
part of route

// At every point of a route, the books that it doesn't pick up are on the shelves where they began,
// in the same order.
pub proof fn untouched_books_stay(route: Route, count: Size, place: Size) {
  require count <= route.moves.size and place < route.start.places.size
  claim left_alone(route, reached(route, count).places[place].books)
    == left_alone(route, route.start.places[place].books)

  if count == 0 { return }
  untouched_books_stay(route, count - 1, place)
  one_step(route, count - 1)
  move = route.moves[count - 1]
  book = reached(route, count - 1).book_at(move.from) else return
  prove picks_up(route, count - 1, book)
  prove is_touched(route, book)
  leave_out(route, reached(route, count - 1), place, move.from)
  leave_out(route, reached(route, count), place, move.to)
}

// The books that a plan leaves untouched are a run that's already in order.
pub proof fn untouched_books_are_in_order(plan: Plan) {
  claim in_order(plan.filing, left_alone(plan.route, as_read(plan.route.start)))

  route = plan.route
  end = reached(route, route.moves.size)
  prove every place in 0..end.places.size {
    left_alone(route, end.places[place].books) == left_alone(route, route.start.places[place].books)
  } by {
    untouched_books_stay(route, route.moves.size, place)
  }

  shelf_by_shelf(route, end.places[1..], route.start.places[1..])
  bookcase.all_are_shelved(end)
  filing.any_part_is_in_order(plan.filing, as_read(end), book => not is_touched(route, book))
}

proof fn leave_out(route: Route, bookcase: Bookcase, place: Size, spot: Spot) {
  require place < bookcase.places.size
  require bookcase.book_at(spot) is some(book) and is_touched(route, book)
  claim left_alone(route, others(bookcase, place, spot))
    == left_alone(route, bookcase.places[place].books)

  row = bookcase.places[place].books
  if place == spot.place {
    prove row == row[..spot.index] + [row[spot.index]] + row[spot.index + 1..]
  }
}

proof fn shelf_by_shelf(route: Route, some_shelves: [Shelf], other_shelves: [Shelf]) {
  require some_shelves.size == other_shelves.size
  require every at, shelf in some_shelves {
    left_alone(route, shelf.books) == left_alone(route, other_shelves[at].books)
  }

  claim left_alone(route, some_shelves.flat_map(shelf => shelf.books))
    == left_alone(route, other_shelves.flat_map(shelf => shelf.books))

  last = some_shelves.size - 1
  if last >= 0 {
    shelf_by_shelf(route, some_shelves[..last], other_shelves[..last])
  }
}
