import ./example

fn mistake_in(text: Str) -> Text {
  _ = read(text, example.library()) catch mistake { return "{mistake.line}: {mistake.message}" }
  "none"
}

test "a library reads back as it was written" {
  library = example.library()
  expect library.shelves.map(shelf => shelf.books.size) == [13, 14, 13]
  expect read(write(library), library) == library
}

test "rows can come from a spreadsheet, with no author and a decimal comma" {
  shelves =
    read("SHELF 20\t\t\t\r\n\tBeowulf\tenglish\t1,5\r\n\r\nshelf 5cm", example.library()).shelves
  beowulf = Book { id: 41, author: "", title: "Beowulf", language: 2, thickness: 15 }
  expect shelves == [Shelf { width: 200, books: [beowulf] }, Shelf { width: 50 }]
}

expect mistake_in("A | B | English | 2") == "1: Begin with a line like “Shelf 60 cm”."
expect mistake_in("Shelf wide") == "1: A width is a number of centimeters, up to 1000."
expect mistake_in("Shelf 9\n\nMoby-Dick") == "3: {line_rule}"
expect mistake_in("Shelf 9\nA | B | 2") == "2: {line_rule}"
expect mistake_in("Shelf 9\nA | | English | 2") == "2: The book needs a title."
expect mistake_in("Shelf 9\nA | B | English | 0") == "2: {thickness_rule}"
expect mistake_in("Shelf 9\nA | B | Elvish | 2").starts_with("2: “Elvish” isn't one of your")

test "no text makes the reader panic" (text: Text) { _ = mistake_in(text) }

test "Basket and Out begin those books wherever they come, and a list replaces every book" {
  text = "OUT\n|D|English|1\nShelf 9\n|A|English|1\nbasket\t\t\n|C|English|1\nShelf 8\n|B|English|1"
  library = read(text, example.library())
  expect write(library).split_text("\n\n").list() == [
    "Shelf 9 cm\n | A | English | 1",
    "Shelf 8 cm\n | B | English | 1",
    "Basket\n | C | English | 1",
    "Out\n | D | English | 1",
  ]
  expect read(write(library), library) == library
  expect read("Shelf 9", library).all_books() == []
}

expect mistake_in("Shelf") == "1: A width is a number of centimeters, up to 1000."
expect mistake_in("Basket 30 cm") == "1: {line_rule}"

const four_books = "Shelf 9\n|A|English|1\nX|B|English|1\nShelf 9\n|A|English|1\n|C|English|1"

// The ids once the list of `four_books`, which are numbered from 1, has been edited.
fn ids_after(before: Str, after: Str, former: [Book] = []) -> List<Int> {
  library = read(four_books, Library { ..example.library(), shelves: [] })
  read(four_books.replace(before, after), library, former: former).all_books().map(book => book.id)
}

test "a listed book keeps its id when it's moved or mended, and a new one takes nobody's" {
  expect ids_after("|A|English|1\nX", "X") == [2, 3, 4]
  expect ids_after("X|", "Out\nX|") == [1, 3, 4, 2]
  expect ids_after("C|English|1", "C|Czech|2") == [1, 2, 3, 4]
  expect ids_after("X|B", each("X|Bee", "Y|B")) == [1, 2, 3, 4]
  expect ids_after("|C", "|D") == [1, 2, 3, 5]

  removed = Book { id: 7, author: "", title: "E", language: 2, thickness: 10 }
  expect ids_after("|C", "|D", former: [removed]) == [1, 2, 3, 8]
  expect ids_after("|C", "|E", former: [removed]) == [1, 2, 3, 7]
}
