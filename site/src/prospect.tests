import ./books { Shelf }
import ./filing { Language }
import ./helpers { SmallBook, small_bookcase }

test "alphabetical shelves are left alone, however thick each book is" (
  drawn: List<SmallBook>,
  spare: [u8; 3],
  basket_width: Width,
) {
  // The titles are dealt out again in order, and the thicknesses stay where they fell.
  var shelves: List<Shelf> = small_bookcase(drawn, spare, 0, 40).shelves()
  var titles = shelves.flat_map(shelf => shelf.books).map(book => book.title).sorted()
  if titles.is_empty() { return }
  for edit shelf in shelves {
    for edit book in shelf.books { book.title = titles.remove(0) }
  }

  languages: List<Language> = [Language { id: 0, name: "English", alphabet: "abcd" }]
  expect Prospect.of(Library { languages, shelves, basket: basket_width }) is :in_order
}
