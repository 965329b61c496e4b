import ./helpers { SmallBook, bookcase_of, library_of, picture, small_bookcase, with_returns }

test "alphabetical shelves are left alone, however thick each book is" (
  drawn: List<SmallBook>,
  spare: [u8; 3],
  basket_width: Width,
) {
  // The titles are dealt out again in order, and the thicknesses stay where they fell.
  var library = library_of(small_bookcase(drawn, spare, basket_width, 40))
  var titles = library.books().map(book => book.title).sorted()
  if titles.is_empty() { return }
  for edit shelf in library.shelves {
    for edit book in shelf.books { book.title = titles.remove(0) }
  }

  expect Prospect.of(library) is :in_order
}

test "a book in the basket is shelved and doesn't stay put, though the shelves are in order" {
  library = library_of(with_returns(bookcase_of(0, [(4, "a2 c2"), (4, "d2")]), "b2"))
  :ready(found) = Prospect.of(library) else panic("no plan")
  expect (found.staying, found.fullest_basket) == (2, 2)
  expect picture(found.plan.route.end()) == "|ab|cd"
  expect Prospect.of(Library { ..library, basket: 1 }) == :overfilled([0])
}
