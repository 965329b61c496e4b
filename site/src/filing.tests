import ./books { Thickness }

fn book(language: Int, author: Str, title: Str, thickness: Thickness = 10) -> Book {
  Book { id: 0, author, title, language, thickness }
}

fn backward_then_forward() -> Filing {
  Filing.of([
    Language { id: 7, name: "Backward", alphabet: "c b a" },
    Language { id: 2, name: "Forward", alphabet: "a b c" },
  ])
}

test "books file by language, author and title, each language by its own alphabet" {
  filing = backward_then_forward()
  books = [
    book(7, "c", "a"),
    book(7, "a", "c"),
    book(7, "a", "b"),
    book(2, "a", "c", thickness: 30),
    book(2, "", "b"),
    book(2, "c", "a"),
  ]

  expect filing.is_in_order(books)
  for at in 1..books.size { expect not filing.is_in_order([books[at], books[at - 1]]) }
}

test "copies are in order either way round" (one: Thickness, other: Thickness) {
  copies = [book(2, "c", "a", thickness: one), book(2, "C.", "Á", thickness: other)]
  expect backward_then_forward().is_in_order(copies)
}

expect backward_then_forward().is_in_order([])
expect backward_then_forward().is_in_order([book(2, "a", "b"), book(2, "A", "B!")])
