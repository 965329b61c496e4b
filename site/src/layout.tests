import ./books { Shelf, Width }
import ./helpers { SmallBook, a_to_z, bookcase_of, small_bookcase }

// The best layout shelf by shelf, with the books that stay in capitals.
fn best(shelves: [(Width, Str)]) -> Text? {
  candidates = simple_layouts(bookcase_of(0, shelves), a_to_z(), 1)
  layout = (try candidates.max_by(candidate => candidate.most)).layouts[0]
  var rows: List<Text> = List.filled(shelves.size, "")
  for berth in layout.berths {
    title = berth.book.title
    rows[berth.home - 1] += if berth.stays { title.upper_ascii() } else { title }
  }

  rows.join("|")
}

expect best([(9, "d1 a1 e1 b1 c1")]) == "ABCde"
expect best([(9, ""), (9, "")]) == "|"

// The books that are in order stay as they are, however uneven that leaves the shelves.
expect best([(9, "a1"), (9, "b1 c1 d1 e1")]) == "A|BCDE"

// The run b c d e is in order, but a has to come first and pushes c off the shelf.
expect best([(2, "b1 c1"), (3, "d1 e1 a1")]) == "aB|cDE"

// The first copy of b leapfrogs the second, which can then stay.
expect best([(1, "b1"), (1, "b1"), (1, "a1")]) == "a|B|b"

// Each order of the copies is best in its turn.
expect best([(9, "b3 b2 b1 a1")]) == "aBBB"
expect best([(9, "b2 a1 b1 b1 c1"), (9, "b3")]) == "ABBb|Bc"

// There's just enough room in all, but not with the books in order.
expect best([(3, "a2 c1"), (3, "b2 d1")]) is none

// The most books of a row that can be picked, in order, to match some of those wanted.
fn common(row: [Book], wanted: [Book]) -> Int {
  if row.is_empty() or wanted.is_empty() { return 0 }
  if (row[0].title, row[0].thickness) == (wanted[0].title, wanted[0].thickness) {
    return 1 + common(row[1..], wanted[1..])
  }

  max(common(row[1..], wanted), common(row, wanted[1..]))
}

// How many books stay, for every way to share out the sorted books that fits.
fn every_division(shelves: [Shelf], sorted: [Book]) -> List<Int> {
  shelf = shelves.first() else return if sorted.is_empty() { [0] } else { [] }
  var found = List<Int>()
  for end in 0..=sorted.size {
    if sorted[..end].sum(book => book.thickness) > shelf.width { break }
    here = common(shelf.books, sorted[..end])
    found.extend(every_division(shelves[1..], sorted[end..]).map(rest => here + rest))
  }

  found
}

// Thinner first, and then as they stand if that's any different. Sorting keeps the order of ties.
fn both_orders(books: [Book]) -> List<List<Book>> {
  thinner = books.sorted_by(book => (book.title[..], book.thickness))
  standing = books.sorted_by(book => book.title)
  if standing == thinner { [thinner] } else { [thinner, standing] }
}

test "the layouts are the best of all that fit" (books: List<SmallBook>, spare: [u8; 3]) {
  bookcase = small_bookcase(books, spare, 0, 9)
  var expected = List<List<Int>>()
  for sorted in both_orders(bookcase.shelved()) {
    var best_three = every_division(bookcase.shelves(), sorted).sorted().reversed()
    best_three.truncate(3)
    if not best_three.is_empty() { expected.push(best_three) }
  }

  found = simple_layouts(bookcase, a_to_z(), 3)
  expect found.map(candidate => candidate.most) == expected.map(counts => counts[0])
  expect found.map(candidate => candidate.layouts.map(layout => Int(layout.staying()))) == expected
  for layout in found.flat_map(candidate => candidate.layouts) {
    laid_out = layout.berths.map(berth => berth.book)
    expect a_to_z().is_in_order(laid_out)
    expect laid_out.sorted_by(book => book.id) == bookcase.catalog
  }
}
