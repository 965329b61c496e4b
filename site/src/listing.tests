import ./example

fn mistake_in(text: Str) -> Text {
  _ = read(text, example.library()) catch mistake { return "{mistake.line}: {mistake.message}" }
  "none"
}

test "a library reads back as it was written" {
  library = example.library()
  expect library.shelves.map(shelf => shelf.books.size) == [13, 14, 13]
  expect read(write(library), library) == library.shelves
}

test "rows can come from a spreadsheet, with no author and a decimal comma" {
  shelves = read("SHELF 20\t\t\t\r\n\tBeowulf\tenglish\t1,5\r\n\r\nshelf 5cm", example.library())
  beowulf = Book { id: 1, author: "", title: "Beowulf", language: 2, thickness: 15 }
  expect shelves == [Shelf { width: 200, books: [beowulf] }, Shelf { width: 50 }]
}

expect mistake_in("A | B | English | 2") == "1: Begin with a line like “Shelf 60 cm”."
expect mistake_in("Shelf wide") == "1: A width is a number of centimeters, up to 1000."
expect mistake_in("Shelf 9\n\nMoby-Dick") == "3: {line_rule}"
expect mistake_in("Shelf 9\nA | B | 2") == "2: {line_rule}"
expect mistake_in("Shelf 9\nA | | English | 2") == "2: The book needs a title."
expect mistake_in("Shelf 9\nA | B | English | 0") == "2: {thickness_rule}"
expect mistake_in("Shelf 9\nA | B | Elvish | 2").starts_with("2: “Elvish” isn't one of your")

test "no text makes the reader panic" (text: Text) { _ = mistake_in(text) }
