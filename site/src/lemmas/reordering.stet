// Why books in order are just their titles in turn, each with its copies in some order.
part of layout

spec fn is_dealt(titles: [List<Book>], tidy: [Book]) -> Bool {
  copies = titles.last() else return tidy.is_empty()
  start = tidy.size - copies.size
  start >= 0
    and is_permutation(tidy[start..], copies)
    and is_dealt(titles[..titles.size - 1], tidy[..start])
}

spec fn copies_in(books: [Book], filing: Filing, number: CallNumber) -> [Book] {
  books.filter(book => filed_as(filing, book) == number)
}

spec fn filed_under(books: [Book], filing: Filing, numbers: [CallNumber]) -> [Book] {
  books.filter(book => numbers.has(filed_as(filing, book)))
}

proof fn deals_by_title(
  books: [Book],
  filing: Filing,
  numbers: [CallNumber],
  titles: [List<Book>],
  tidy: [Book],
) {
  require is_permutation(tidy, books) and in_order(filing, tidy)
  require every later in 0..numbers.size {
    every earlier in 0..later { numbers[earlier] < numbers[later] }
  }

  require titles.size == numbers.size
    and every at, copies in titles { copies == copies_in(books, filing, numbers[at]) }
  decreases numbers.size
  claim is_dealt(titles, filed_under(tidy, filing, numbers))

  last = numbers.last() else return
  earlier = numbers[..numbers.size - 1]
  deals_by_title(books, filing, earlier, titles[..earlier.size], tidy)
  last_title_is_last(tidy, filing, numbers)
  permutation_filter(tidy, books, book => filed_as(filing, book) == last)
}

proof fn last_title_is_last(tidy: [Book], filing: Filing, numbers: [CallNumber]) {
  require in_order(filing, tidy) and numbers.size > 0

  spec last = numbers[numbers.size - 1]

  require every number in numbers[..numbers.size - 1] { number < last }

  claim filed_under(tidy, filing, numbers)
    == filed_under(tidy, filing, numbers[..numbers.size - 1]) + copies_in(tidy, filing, last)

  end = tidy.last() else return
  rest = tidy[..tidy.size - 1]
  prove every at, book in rest { filed_as(filing, book) <= filed_as(filing, end) } by {
    order_carries(filing, tidy, at, tidy.size - 1)
  }

  last_title_is_last(rest, filing, numbers)
  if filed_as(filing, end) < last { filter_none(rest, book => filed_as(filing, book) == last) }
}

// The titles take up at least this much of the bookcase, whatever the order of their copies.
spec fn take_at_least(titles: [List<Book>], shelves: [Shelf], reach: Reach) -> Bool {
  every tidy: List<Book> {
    if is_dealt(titles, tidy) { reach <= packed(shelves, Reach {}, thicknesses_of(tidy)) }
  }
}

proof fn one_more_title(
  titles: [List<Book>],
  shelves: [Shelf],
  start: Reach,
  sorted: [Thickness],
  reach: Reach,
) {
  require titles.size > 0 and take_at_least(titles[..titles.size - 1], shelves, start)
  require is_permutation(sorted, thicknesses_of(titles[titles.size - 1]))
    and is_least(reach, shelves, start, sorted)
  claim take_at_least(titles, shelves, reach)

  copies = titles[titles.size - 1]
  prove every tidy: List<Book> {
    if is_dealt(titles, tidy) { reach <= packed(shelves, Reach {}, thicknesses_of(tidy)) }
  } by {
    (first, row) = (tidy[..tidy.size - copies.size], tidy[tidy.size - copies.size..])
    prove thicknesses_of(tidy) == thicknesses_of(first) + thicknesses_of(row)
    keeps_lead(shelves, start, thicknesses_of(first), thicknesses_of(row))
  }
}
