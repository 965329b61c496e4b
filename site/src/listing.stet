// The shelves as plain text, to type quickly, paste from a spreadsheet or keep as a copy.
//
//     Shelf 36 cm
//     Вазов, Иван | Под игото | Bulgarian | 3.5
//
// The lines "Basket" and "Out" begin those books, if there are any.
import unicode
import ./bookcase { have_own_ids }
import ./books { Book, Shelf }
import ./entry { centimeters, read_thickness, read_width, thickness_rule, tidy }
import ./library { Library, everything }
import ./recognizing { with_known_ids }

pub data Mistake { line: Int, message: Text }

pub fn write(library: Library) -> Text {
  var parts = library.shelves.map(
    shelf => write_part("Shelf {centimeters(shelf.width)} cm", shelf.books, library)
  )
  if not library.in_basket.is_empty() {
    parts.push(write_part("Basket", library.in_basket, library))
  }

  if not library.out.is_empty() { parts.push(write_part("Out", library.out, library)) }
  parts.join("\n\n")
}

fn write_part(heading: Str, books: [Book], library: Library) -> Text {
  var lines: List<Text> = [heading]
  for book in books {
    language = library.language_name(book.language)
    lines.push("{book.author} | {book.title} | {language} | {centimeters(book.thickness)}")
  }

  lines.join("\n")
}

type Part = shelf | basket | out

// The library with the list's shelves and books in place of its own. Languages are looked up by
// their names. `former` has the books that were in the library earlier this evening.
pub fn read(text: Str, library: Library, former: [Book] = []) -> Library fails Mistake {
  claim if succeeds { have_own_ids(everything(result)) }

  var listed = Library { ..library, shelves: [], in_basket: [], out: [] }, current: Part? = none
  for index, typed in text.lines() {
    line = index + 1
    if typed.is_blank() { continue }
    cells = typed.replace("\t", "|").split('|').map(cell => tidy(cell))
    if cells[1..].all(cell => cell.is_empty()) {
      current = Part.from_name(unicode.lower(cells[0])) else :shelf
      if current is some(:shelf) { listed.shelves.push(read_shelf(cells[0], line)) }
      continue
    }

    begun = current else fail Mistake { line, message: "Begin with a line like “Shelf 60 cm”." }
    book = read_book(cells, library, line)
    match begun {
      :shelf => listed.shelves[listed.shelves.size - 1].books.push(book)
      :basket => listed.in_basket.push(book)
      :out => listed.out.push(book)
    }
  }

  with_known_ids(listed, library, former)
}

const line_rule = "Write “Shelf 60 cm”, “Basket”, “Out” or “Author | Title | Language | Thickness”."

fn read_shelf(text: Str, line: Int) -> Shelf {
  lowered = unicode.lower(text)
  size = lowered.strip_prefix("shelf") else fail Mistake { line, message: line_rule }
  Shelf { width: read_width(size) else fail Mistake { line, message: entry.width_rule } }
}

fn read_book(cells: [Text], library: Library, line: Int) -> Book {
  [author, title, language, thickness] = cells else fail Mistake { line, message: line_rule }
  if title.is_empty() { fail Mistake { line, message: "The book needs a title." } }
  unknown = "“{language}” isn't one of your languages. Add it under Alphabets first."
  Book {
    id: 0,
    author,
    title,
    language: library.language_named(language) else fail Mistake { line, message: unknown },
    thickness: read_thickness(thickness) else fail Mistake { line, message: thickness_rule },
  }
}
