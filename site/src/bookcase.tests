import ./helpers { bookcase_of, move, picture }

test "a book goes along its shelf, into the basket and onto another shelf" {
  var bookcase = bookcase_of(3, [(6, "a1 b2 c3"), (5, "d2")])
  for (step, expected) in [
    (move((1, 0), (1, 2)), "|bca|d"),
    (move((1, 1), (0, 0)), "c|ba|d"),
    (move((0, 0), (2, 0)), "|ba|cd"),
  ] {
    if not bookcase.allows(step) { panic("the move was refused") }
    bookcase.make(step)
    expect picture(bookcase) == expected
  }
}

test "a book that's a millimeter too thick is refused" {
  bookcase = bookcase_of(2, [(6, "a1 b2 c3"), (4, "d2")])
  expect bookcase.allows(move((1, 1), (0, 0))) and bookcase.allows(move((1, 1), (2, 1)))
  expect not bookcase.allows(move((1, 2), (0, 0)))
  expect not bookcase.allows(move((1, 2), (2, 1)))
}

test "a move from or to a spot that isn't there is refused" {
  bookcase = bookcase_of(9, [(9, "a1 b2"), (9, "")])
  expect not bookcase.allows(move((2, 0), (1, 0)))
  expect not bookcase.allows(move((1, 0), (3, 0)))
  expect not bookcase.allows(move((1, 0), (2, 1)))
  expect not bookcase.allows(move((1, 0), (1, 2)))
}

test "a bookcase can't start overfilled, or with a book in two places" {
  book = Book { id: 1, author: "", title: "a", language: 0, thickness: 5 }
  shelf = Shelf { width: 5, books: [book] }
  expect Bookcase.of([shelf], 0) is not none
  expect Bookcase.of([Shelf { ..shelf, width: 4 }], 0) is none
  expect Bookcase.of([shelf, shelf], 0) is none
}

test "two different books can't share an id" {
  book = Book { id: 1, author: "", title: "a", language: 0, thickness: 5 }
  expect Bookcase.of([Shelf { width: 10, books: [book, Book { ..book, title: "b" }] }], 0) is none
}
