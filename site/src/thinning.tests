import ./helpers { bookcase_of, move, picture }

// The bookcase after each move that's left, once the books with these titles have gone.
fn story(gone: Str) -> List<Text> {
  full = bookcase_of(2, [(4, "a2 c2"), (6, "b2 e2 d2")])
  moves = [move((2, 0), (0, 0)), move((1, 1), (2, 0)), move((0, 0), (1, 1)), move((2, 1), (2, 2))]
  var shelves = full.shelves().map(shelf => shelf)
  for edit shelf in shelves { shelf.books.retain(book => not gone.contains(book.title)) }
  thin = Bookcase.of(shelves, 2) else panic("a shelf is overfilled")
  found = carry_over(Route.of(full, moves) else panic("refused"), thin) else panic("no route")
  List.filled_by(found.moves.size, at => picture(found.after(at + 1)))
}

expect story("") == ["b|ac|ed", "b|a|ced", "|ab|ced", "|ab|cde"]
expect story("a") == ["b|c|ed", "b||ced", "|b|ced", "|b|cde"]
expect story("b") == ["|a|ced", "|a|cde"]

// With d gone, e would be put back just where it was.
expect story("bd") == ["|a|ce"]
