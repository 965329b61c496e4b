import ./helpers { bookcase_of, move, story }

// What's left of a route once the books with these titles have gone.
fn route_without(gone: Str) -> Route {
  full = bookcase_of(2, [(4, "a2 c2"), (6, "b2 e2 d2")])
  moves = [move((2, 0), (0, 0)), move((1, 1), (2, 0)), move((0, 0), (1, 1)), move((2, 1), (2, 2))]
  var shelves = full.shelves().map(shelf => shelf)
  for edit shelf in shelves { shelf.books.retain(book => not gone.contains(book.title)) }
  thin = Bookcase.of(shelves, 2) else panic("a shelf is overfilled")
  carry_over(Route.of(full, moves) else panic("refused"), thin) else panic("no route")
}

expect story(route_without("")) == ["b|ac|ed", "b|a|ced", "|ab|ced", "|ab|cde"]
expect story(route_without("a")) == ["b|c|ed", "b||ced", "|b|ced", "|b|cde"]
expect story(route_without("b")) == ["|a|ced", "|a|cde"]

// With d gone, e would be put back just where it was.
expect story(route_without("bd")) == ["|a|ce"]
