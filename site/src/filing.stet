// The order that the books belong in.
import json { Json }
import ./alphabet { Alphabet, Symbol }
import ./books { Book }

pub data Language { key id: Int, name: Text, alphabet: Text }

pub Language is Json

// Books file by language, in the order that those are listed, and then by author and title in that
// language's alphabet. Of two editions, the thinner comes first. Books with equal call numbers can
// stand in for each other.
pub data CallNumber { section: Int, author: List<Symbol>, title: List<Symbol>, thickness: Int }

pub CallNumber is Ordered

// The languages, with their alphabets read once.
pub data Filing { sections: List<(Int, Alphabet)> }

pub fn Filing.of(languages: [Language]) -> Filing {
  Filing { sections: languages.map(language => (language.id, Alphabet.read(language.alphabet))) }
}

// A book with no author files under its title. The page never lets a book's language go missing,
// but a book from damaged storage would file last.
pub fn Filing.call_number(self, book: Book) -> CallNumber {
  section = @sections.find_where(((id, _)) => id == book.language) else @sections.size
  alphabet = @sections.get(section)?.1 else Alphabet.read("")
  title = alphabet.spell(book.title)
  author = alphabet.spell(book.author)
  CallNumber {
    section,
    author: if author.is_empty() { title } else { author },
    title,
    thickness: book.thickness,
  }
}

pub spec fn in_order(filing: Filing, books: [Book]) -> Bool {
  every at in 1..books.size {
    filing.call_number(books[at - 1]) <= filing.call_number(books[at])
  }
}

pub fn Filing.is_in_order(self, books: [Book]) -> Bool {
  claim result == in_order(self, books)

  every at in 1..books.size { @call_number(books[at - 1]) <= @call_number(books[at]) }
}
