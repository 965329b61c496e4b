// Puts the books in their final order, and finds the copies that can stand in for each other.
part of layout

// Copies may stand in any order, but finding the best is a packing problem. So these two simple
// ones are tried first, and reordering.stet has the rest.
type CopyOrder = thinner_first | as_they_stand

// `tidy` has all its copies thinner first, or all in the order that they have in `books`.
pub spec fn has_simple_order(filing: Filing, books: [Book], tidy: [Book]) -> Bool {
  has_copies(:thinner_first, filing, books, tidy) or has_copies(:as_they_stand, filing, books, tidy)
}

spec fn has_copies(order: CopyOrder, filing: Filing, books: [Book], tidy: [Book]) -> Bool {
  every at in 1..tidy.size {
    filed_as(filing, tidy[at - 1]) != filed_as(filing, tidy[at])
      or turn(order, books, tidy[at - 1]) <= turn(order, books, tidy[at])
  }
}

spec fn turn(order: CopyOrder, books: [Book], book: Book) -> Int {
  match order {
    :thinner_first => book.thickness
    :as_they_stand => books.find(book) else books.size
  }
}

// A place in the final order. Copies of one thickness are an edition, and any of them can fill it.
data Slot { edition: Size, thickness: Size }

fn Slot.of(book: Book, edition_of: Map<Int, Size>) -> Slot {
  Slot { edition: edition_of[book.id], thickness: Size(book.thickness) }
}

// Each of the books can serve as the slot at its position.
spec fn fills(books: [Book], slots: [Slot], edition_of: Map<Int, Size>) -> Bool {
  books.size == slots.size and every at, book in books {
    edition_of.get(book.id) == slots[at].edition and book.thickness == slots[at].thickness
  }
}

// Returns the slots for each simple order, unless the two come to the same thing, and each book's
// edition by its id.
fn simple_orders(books: [Book], filing: Filing) -> (List<List<Slot>>, Map<Int, Size>) {
  proved require have_own_ids(books)
  claim every tidy: List<Book> {
    if is_permutation(tidy, books)
        and in_order(filing, tidy)
        and has_simple_order(filing, books, tidy) {
      any slots in result.0 { fills(tidy, slots, result.1) }
    }
  }

  edition_of = number_editions(books, filing)
  thinner = final_order(:thinner_first, books, filing, edition_of)
  standing = final_order(:as_they_stand, books, filing, edition_of)
  orders: List<List<Slot>> = if standing == thinner { [thinner] } else { [thinner, standing] }
  (orders, edition_of)
}

// An edition is known by the position of its first copy.
fn number_editions(books: [Book], filing: Filing) -> Map<Int, Size> {
  proved require have_own_ids(books)
  claim are_numbered(books, filing, result)

  var firsts = Map<(CallNumber, Int), Size>(), edition_of = Map<Int, Size>()
  for at, book in books {
    invariant every earlier in books[..at] {
      firsts.get((filed_as(filing, earlier), earlier.thickness)) is some(first)
        and edition_of.get(earlier.id) == first
    }

    edition_of[book.id] = firsts.get_or_insert((filing.call_number(book), book.thickness), at)
  }

  edition_of
}

spec fn are_numbered(books: [Book], filing: Filing, edition_of: Map<Int, Size>) -> Bool {
  every one in books {
    edition_of.has(one.id) and every other in books {
      if filed_as(filing, one) == filed_as(filing, other) and one.thickness == other.thickness {
        edition_of.get(one.id) == edition_of.get(other.id)
      }
    }
  }
}

// A book's call number and its turn among its copies, and the slot that it makes.
data Label { place: (CallNumber, Int), slot: Slot }

fn final_order(
  order: CopyOrder,
  books: [Book],
  filing: Filing,
  edition_of: Map<Int, Size>,
) -> List<Slot> {
  proved require have_own_ids(books) and are_numbered(books, filing, edition_of)
  claim every tidy: List<Book> {
    if is_sorted(order, filing, books, tidy) { fills(tidy, result, edition_of) }
  }

  var labels = List<Label>()
  for at, book in books {
    invariant labels.size == at and every earlier, label in labels {
      label == label_of(order, filing, books, edition_of, books[earlier])
    }

    place = (filing.call_number(book), if order is :thinner_first { book.thickness } else { at })
    labels.push(Label { place, slot: Slot.of(book, edition_of) })
  }

  spec unsorted = labels
  sort_labels(edit labels)
  slots = labels.map(label => label.slot)
  prove every tidy: List<Book> {
    if is_sorted(order, filing, books, tidy) { fills(tidy, slots, edition_of) }
  } by {
    one_order(order, filing, books, edition_of, unsorted, labels, tidy)
  }

  slots
}

spec fn is_sorted(order: CopyOrder, filing: Filing, books: [Book], tidy: [Book]) -> Bool {
  is_permutation(tidy, books) and in_order(filing, tidy) and has_copies(order, filing, books, tidy)
}

spec fn is_ascending(sorted: [Label]) -> Bool {
  every later in 0..sorted.size {
    every earlier in 0..later { sorted[earlier].place <= sorted[later].place }
  }
}

fn sort_labels(edit labels: List<Label>) {
  claim is_ascending(labels) and is_permutation(labels, old labels)

  labels.sort_with((a, b) => a.place < b.place)
}
