// How books and places are named on the page.
import unicode
import ./books { Book, Shelf }
import ./entry { centimeters }

// What a book files under: its author's surname, or its title if it has no author.
pub fn heading(book: Book) -> Text {
  if book.author.is_empty() { book.title } else { book.author.cut(',').0 }
}

pub fn full_name(book: Book) -> Text {
  if book.author.is_empty() { book.title } else { "{book.title} ({heading(book)})" }
}

pub fn shortened(text: Str, letters: Int) -> Text {
  if unicode.grapheme_count(text) <= letters { return text }
  "{unicode.first_graphemes(text, letters - 1).trim()}…"
}

pub fn room_left(shelf: Shelf) -> Text {
  room = shelf.room()
  if room == 0 { return "full" }
  "{centimeters(room.abs())} cm {if room > 0 { "free" } else { "too much" }}"
}
