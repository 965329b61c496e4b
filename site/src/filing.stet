// The order that the books belong in.
import json { Json }
import ./alphabet { Alphabet, Symbol }
import ./books { Book }

pub data Language { key id: Int, name: Text, alphabet: Text }

pub Language is Json

// Books file by language, in the order that those are listed, and then by author and title in that
// language's alphabet. Of two editions, the thinner comes first. Books with equal call numbers can
// stand in for each other.
pub data CallNumber { section: Int, author: List<Symbol>, title: List<Symbol>, thickness: Int }

pub CallNumber is Ordered

// The languages, with their alphabets read once.
pub data Filing { sections: List<(Int, Alphabet)> }

pub fn Filing.of(languages: [Language]) -> Filing {
  Filing { sections: languages.map(language => (language.id, Alphabet.read(language.alphabet))) }
}

// A book with no author files under its title. The page never lets a book's language go missing,
// but a book from damaged storage would file last.
pub fn Filing.call_number(self, book: Book) -> CallNumber {
  section = @sections.find_where(((id, _)) => id == book.language) else @sections.size
  alphabet = @sections.get(section)?.1 else Alphabet.read("")
  title = alphabet.spell(book.title)
  author = alphabet.spell(book.author)
  CallNumber {
    section,
    author: if author.is_empty() { title } else { author },
    title,
    thickness: book.thickness,
  }
}

// The proofs about order compare call numbers without looking at how they're made.
pub spec fn filed_as(filing: Filing, book: Book) -> CallNumber {
  opaque

  filing.call_number(book)
}

pub spec fn in_order(filing: Filing, books: [Book]) -> Bool {
  every at in 1..books.size {
    filed_as(filing, books[at - 1]) <= filed_as(filing, books[at])
  }
}

// In books that are in order, no book files later than any to its right, however far.
pub proof fn order_carries(filing: Filing, books: [Book], earlier: Size, later: Size) {
  require in_order(filing, books) and earlier <= later < books.size
  claim filed_as(filing, books[earlier]) <= filed_as(filing, books[later])

  if earlier < later { order_carries(filing, books, earlier, later - 1) }
}

pub proof fn any_part_is_in_order(filing: Filing, books: [Book], keep: fn(Book) -> Bool) {
  require in_order(filing, books)
  claim in_order(filing, books.filter(keep))

  last = books.last() else return
  rest = books[..books.size - 1]
  any_part_is_in_order(filing, rest, keep)
  prove every at, book in rest { filed_as(filing, book) <= filed_as(filing, last) } by {
    order_carries(filing, books, at, books.size - 1)
  }
}

pub fn Filing.is_in_order(self, books: [Book]) -> Bool {
  claim result == in_order(self, books)

  every at in 1..books.size { @call_number(books[at - 1]) <= @call_number(books[at]) }
}
