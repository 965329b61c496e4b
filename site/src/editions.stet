// Puts the books in their final order, and finds the copies that can stand in for each other.
part of layout

// The final order. Slots with the same `edition` hold copies that can stand in for each other.
data Slot { edition: Size, thickness: Size }

// Each of the books can serve as the slot at its position.
spec fn fills(books: [Book], slots: [Slot], edition_of: Map<Int, Size>) -> Bool {
  books.size == slots.size and every at, book in books {
    edition_of.get(book.id) == slots[at].edition and book.thickness == slots[at].thickness
  }
}

// Returns the slots, and each book's edition by its id.
fn final_order(books: [Book], filing: Filing) -> (List<Slot>, Map<Int, Size>) {
  proved require have_own_ids(books)
  claim every tidy: List<Book> {
    if is_permutation(tidy, books) and in_order(filing, tidy) { fills(tidy, result.0, result.1) }
  }

  var sorted = books.map(book => (filing.call_number(book), book.id))
  spec labels = sorted
  sort_labels(edit sorted)
  (slots, edition_of) = number_editions(sorted)
  prove every tidy: List<Book> {
    if is_permutation(tidy, books) and in_order(filing, tidy) { fills(tidy, slots, edition_of) }
  } by {
    one_order(books, filing, labels, sorted, tidy)
  }

  (slots, edition_of)
}

spec fn is_ascending(sorted: [(CallNumber, Int)]) -> Bool {
  every later in 0..sorted.size {
    every earlier in 0..later { sorted[earlier].0 <= sorted[later].0 }
  }
}

fn sort_labels(edit labels: List<(CallNumber, Int)>) {
  claim is_ascending(labels) and is_permutation(labels, old labels)

  labels.sort_with((a, b) => a.0 < b.0)
}

// Copies stand together, and their edition is the position of the first.
fn number_editions(sorted: [(CallNumber, Int)]) -> (List<Slot>, Map<Int, Size>) {
  proved require is_ascending(sorted) and sorted.all_distinct(label => label.1)
  claim are_numbered(sorted, result.0, result.1)

  var slots = List<Slot>(), edition_of = Map<Int, Size>()
  for at, (call_number, id) in sorted {
    invariant are_numbered(sorted[..at], slots, edition_of)

    is_copy = at > 0 and sorted[at - 1].0 == call_number
    edition = if is_copy { slots[at - 1].edition } else { at }
    slots.push(Slot { edition, thickness: Size(call_number.thickness) })
    edition_of[id] = edition
  }

  (slots, edition_of)
}

spec fn are_numbered(
  sorted: [(CallNumber, Int)],
  slots: [Slot],
  edition_of: Map<Int, Size>,
) -> Bool {
  slots.size == sorted.size
    and (every at, slot in slots {
      slot.thickness == sorted[at].0.thickness and edition_of.get(sorted[at].1) == slot.edition
    })
    and every later in 0..slots.size {
      every earlier in 0..later {
        sorted[earlier].0 != sorted[later].0 or slots[earlier].edition == slots[later].edition
      }
    }
}
