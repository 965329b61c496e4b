// Looks through all the orders of the copies, for when neither simple one gives a plan.
part of layout

pub type Reordering = found(List<Candidate>) | none_fits | too_many_orders

// The larger the library, the fewer of the orders that fit are laid out, since each takes longer.
const books_to_lay_out = 2000

// Up to `count` layouts for each of some orders that fit. If any order fits, one is found.
pub fn reordered_layouts(bookcase: Bookcase, filing: Filing, count: Size) -> Reordering {
  require count > 0
  claim if result is :none_fits {
    every tidy: Bookcase { not is_tidied(bookcase, filing, tidy) }
  }

  proof all_are_in_line(bookcase)
  (books, shelves) = (bookcase.lined_up(), bookcase.shelves())
  titles = by_title(books, filing)
  if titles.any(copies => are_too_many(sorted_thicknesses(copies))) { return :too_many_orders }
  (packers, reach) = pack_titles(titles, shelves)
  prove every tidy: Bookcase {
    if is_tidied(bookcase, filing, tidy) { reach.is_within(shelves) }
  } by {
    all_are_shelved(tidy)
    shelved_books_fit(shelves, tidy.places[1..])
  }

  if not reach.is_within(shelves) { return :none_fits }

  edition_of = number_editions(books, filing)
  affordable = books_to_lay_out.ceil_div(books.size + 1)
  :found(orders_that_fit(titles, packers, bookcase.in_basket(), affordable).map(order => {
    slots = order.map(book => Slot.of(book, edition_of))
    share_out(shelves, bookcase.in_basket(), slots, edition_of, count) else panic("the order fits")
  }))
}

// The titles in filing order, each with its copies as they stand.
fn by_title(books: [Book], filing: Filing) -> List<List<Book>> {
  claim every tidy: List<Book> {
    if is_permutation(tidy, books) and in_order(filing, tidy) { is_dealt(result, tidy) }
  }

  var copies_of = Map<CallNumber, List<Book>>()
  for at, book in books {
    invariant every number: CallNumber {
      (copies_of.get(number) else []) == copies_in(books[..at], filing, number)
    }

    invariant every earlier in books[..at] { copies_of.has(filed_as(filing, earlier)) }

    number = filing.call_number(book)
    prove number == filed_as(filing, book)
    prove every other: CallNumber {
      copies_in(books[..at + 1], filing, other)
        == copies_in(books[..at], filing, other) + if other == number { [book] } else { [] }
    }

    copies_of.get_or_insert(number, []).push(book)
  }

  numbers = sorted_numbers(copies_of)
  titles = numbers.map(number => copies_of[number])
  prove every at, copies in titles { copies == copies_in(books, filing, numbers[at]) }
  prove every tidy: List<Book> {
    if is_permutation(tidy, books) and in_order(filing, tidy) { is_dealt(titles, tidy) }
  } by {
    deals_by_title(books, filing, numbers, titles, tidy)
    filter_all(tidy, book => numbers.has(filed_as(filing, book)))
  }

  titles
}

fn sorted_numbers(copies_of: Map<CallNumber, List<Book>>) -> List<CallNumber> {
  claim every number: CallNumber { result.has(number) == copies_of.has(number) }
  claim every later in 0..result.size {
    every earlier in 0..later { result[earlier] < result[later] }
  }

  var numbers = copies_of.keys()
  numbers.sort_with((a, b) => a < b)
  prove numbers.all_distinct(number => number)
  prove every later in 0..numbers.size {
    every earlier in 0..later { numbers[earlier] <= numbers[later] }
  }

  numbers
}

fn sorted_thicknesses(copies: [Book]) -> List<Thickness> {
  copies.map(book => book.thickness).sorted()
}

// Each title begins as early as those before it allow. This also returns how far they all reach.
fn pack_titles(titles: [List<Book>], shelves: [Shelf]) -> (List<Packer>, Reach) {
  claim take_at_least(titles, shelves, result.1)

  var packers = List<Packer>(), reach = Reach {}
  for at, copies in titles {
    // No order of the copies so far would let this title begin any earlier.
    invariant take_at_least(titles[..at], shelves, reach)

    var packer = Packer(shelves, reach)
    reach = packer.least_reach(sorted_thicknesses(copies))
    proof one_more_title(titles[..at + 1], shelves, packer.start, sorted_thicknesses(copies), reach)
    packers.push(packer)
  }

  (packers, reach)
}

// The last books of an order. `waiting` has the copies that will stand before them, and `swaps`
// counts the pairs of shelved copies that have changed places. The basket's have to move anyway.
data Ending { books: List<Book> = [], waiting: List<Book> = [], swaps: Int = 0 }

// Up to `count` orders, with the copies as nearly as they stand as will fit. They're built from the
// end, so the packers can tell which endings leave enough room, and none is a dead end.
fn orders_that_fit(
  titles: [List<Book>],
  take packers: List<Packer>,
  in_basket: [Book],
  count: Int,
) -> List<List<Book>> {
  var endings: List<Ending> = [Ending {}]
  for at, copies in reverse titles {
    for edit ending in endings { ending.waiting = copies }
    for _ in copies {
      endings = endings.flat_map(ending => ending.one_longer(in_basket))
      endings.retain(ending => ending.fits(edit packers[at]))
      endings.sort_by(ending => ending.swaps)
      endings.truncate(count)
    }
  }

  endings.map(ending => ending.books)
}

// Each thickness is tried next, with whichever copy of it takes the fewest swaps.
fn Ending.one_longer(self, in_basket: [Book]) -> List<Ending> {
  in_turn = @waiting.count(book => not in_basket.has(book)) - 1
  var longer = List<Ending>()
  for thickness in Set.of(@waiting.reversed().map(book => book.thickness)) {
    last =
      @waiting.find_last_where(book => book.thickness == thickness) else panic("one is waiting")
    at = if @waiting.get(in_turn)?.thickness == thickness { in_turn } else { last }
    longer.push(Ending {
      books: [@waiting[at]] + @books,
      waiting: @waiting[..at] + @waiting[at + 1..],
      swaps: @swaps + max(in_turn - at, 0),
    })
  }

  longer
}

fn Ending.fits(self, edit packer: Packer) -> Bool {
  var reach = packer.least_reach(sorted_thicknesses(@waiting))
  for book in @books { reach = reach.after(packer.shelves, book.thickness) }
  reach.is_within(packer.shelves)
}
