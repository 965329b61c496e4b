// The shelves as plain text, to type quickly, paste from a spreadsheet or keep as a copy.
//
//     Shelf 36 cm
//     Вазов, Иван | Под игото | Bulgarian | 3.5
import unicode
import ./bookcase { have_own_ids }
import ./books { Book, Shelf }
import ./entry { centimeters, read_thickness, read_width, thickness_rule, tidy }
import ./library { Library }

pub data Mistake { line: Int, message: Text }

pub fn write(library: Library) -> Text {
  library.shelves
    .map(shelf => {
      var lines: List<Text> = ["Shelf {centimeters(shelf.width)} cm"]
      for book in shelf.books {
        language = library.language_name(book.language)
        lines.push("{book.author} | {book.title} | {language} | {centimeters(book.thickness)}")
      }

      lines.join("\n")
    })
    .join("\n\n")
}

// Languages are looked up in the library by their names.
pub fn read(text: Str, library: Library) -> List<Shelf> fails Mistake {
  claim if succeeds { have_own_ids(result.flat_map(shelf => shelf.books)) }

  var shelves = List<Shelf>(), id = 0
  for index, typed in text.lines() {
    invariant id == shelves.flat_map(shelf => shelf.books).size
    invariant every at, book in shelves.flat_map(shelf => shelf.books) { book.id == at + 1 }

    line = index + 1
    if typed.is_blank() { continue }
    cells = typed.replace("\t", "|").split('|').map(cell => tidy(cell))
    if cells[1..].all(cell => cell.is_empty()) {
      shelves.push(read_shelf(cells[0], line))
      continue
    }

    if shelves.is_empty() {
      fail Mistake { line, message: "Begin with a line like “Shelf 60 cm”." }
    }

    id += 1
    shelves[shelves.size - 1].books.push(read_book(cells, id, library, line))
  }

  shelves
}

const line_rule = "Write either “Shelf 60 cm” or “Author | Title | Language | Thickness”."

fn read_shelf(text: Str, line: Int) -> Shelf {
  lowered = unicode.lower(text)
  size = lowered.strip_prefix("shelf") else fail Mistake { line, message: line_rule }
  Shelf { width: read_width(size) else fail Mistake { line, message: entry.width_rule } }
}

fn read_book(cells: [Text], id: Int, library: Library, line: Int) -> Book {
  [author, title, language, thickness] = cells else fail Mistake { line, message: line_rule }
  if title.is_empty() { fail Mistake { line, message: "The book needs a title." } }
  unknown = "“{language}” isn't one of your languages. Add it under Alphabets first."
  Book {
    id,
    author,
    title,
    language: library.language_named(language) else fail Mistake { line, message: unknown },
    thickness: read_thickness(thickness) else fail Mistake { line, message: thickness_rule },
  }
}
