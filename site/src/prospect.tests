import ./books { Shelf }
import ./filing { Language }
import ./helpers { SmallBook, bookcase_of, picture, small_bookcase, with_returns }

test "alphabetical shelves are left alone, however thick each book is" (
  drawn: List<SmallBook>,
  spare: [u8; 3],
  basket_width: Width,
) {
  // The titles are dealt out again in order, and the thicknesses stay where they fell.
  var shelves: List<Shelf> = small_bookcase(drawn, spare, 0, 40).shelves()
  var titles = shelves.flat_map(shelf => shelf.books).map(book => book.title).sorted()
  if titles.is_empty() { return }
  for edit shelf in shelves {
    for edit book in shelf.books { book.title = titles.remove(0) }
  }

  languages: List<Language> = [Language { id: 0, name: "English", alphabet: "abcd" }]
  expect Prospect.of(Library { languages, shelves, basket: basket_width }) is :in_order
}

test "a book in the basket is shelved and doesn't stay put, though the shelves are in order" {
  start = with_returns(bookcase_of(0, [(4, "a2 c2"), (4, "d2")]), "b2")
  languages: List<Language> = [Language { id: 0, name: "English", alphabet: "abcd" }]
  library = Library { languages, shelves: start.shelves(), basket: 2, in_basket: start.in_basket() }
  :ready(found) = Prospect.of(library) else panic("no plan")
  expect (found.staying, found.fullest_basket) == (2, 2)
  expect picture(found.plan.route.end()) == "|ab|cd"
  expect Prospect.of(Library { ..library, basket: 1 }) == :overfilled([0])
}
