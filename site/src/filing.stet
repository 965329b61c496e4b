// The order that the books belong in.
import json { Json }
import ./alphabet { Alphabet, Symbol }
import ./books { Book }

pub data Language { key id: Int, name: Text, alphabet: Text }

pub Language is Json

// Books file by language, in the order that those are listed, and then by author and title in that
// language's alphabet. Books with equal call numbers are copies, and may stand in any order.
pub data CallNumber { section: Int, author: List<Symbol>, title: List<Symbol> }

pub CallNumber is Ordered

// A book with no author files under its title.
pub fn CallNumber.of(
  section: Int,
  take author: List<Symbol>,
  take title: List<Symbol>,
) -> CallNumber {
  CallNumber { section, author: if author.is_empty() { title } else { author }, title }
}

// The languages, with their alphabets read once.
pub data Filing { sections: List<(Int, Alphabet)> }

pub fn Filing.of(languages: [Language]) -> Filing {
  claim result.sections.size == languages.size
  claim every at, language in languages {
    result.sections[at].0 == language.id
      and result.sections[at].1 == Alphabet.read(language.alphabet)
  }

  Filing { sections: languages.map(language => (language.id, Alphabet.read(language.alphabet))) }
}

// The page never lets a book's language go missing, but a book from damaged storage would file
// last.
pub fn Filing.call_number(self, book: Book) -> CallNumber {
  claim result.section
    == (@sections.find_where(section => section.0 == book.language) else @sections.size)
  claim if @sections.get(result.section) is some((_, alphabet)) {
    result.title == alphabet.spell(book.title) and result.author == heading(alphabet, book)
  }

  section = @sections.find_where(((id, _)) => id == book.language) else @sections.size
  alphabet = @sections.get(section)?.1 else Alphabet.read("")
  CallNumber.of(section, alphabet.spell(book.author), alphabet.spell(book.title))
}

spec fn heading(alphabet: Alphabet, book: Book) -> [Symbol] {
  alphabet.spell(if alphabet.spell(book.author).is_empty() { book.title } else { book.author })
}

// The order within one language, said without call numbers. Only the author and the title count,
// so either of two copies may precede the other.
spec fn may_precede(alphabet: Alphabet, one: Book, other: Book) -> Bool {
  if heading(alphabet, one) != heading(alphabet, other) {
    return heading(alphabet, one) < heading(alphabet, other)
  }

  alphabet.spell(one.title) <= alphabet.spell(other.title)
}

// Call numbers put the languages in the order that she listed them, and each language's books in
// the order of the alphabet that she entered for it.
pub proof fn books_file_as_entered(
  languages: [Language],
  one: Book,
  other: Book,
  first: Size,
  second: Size,
) {
  require languages.find_where(language => language.id == one.language) == first
  require languages.find_where(language => language.id == other.language) == second
  claim (Filing.of(languages).call_number(one) <= Filing.of(languages).call_number(other))
    == if first == second {
      may_precede(Alphabet.read(languages[first].alphabet), one, other)
    } else {
      first < second
    }
}

// The proofs about order compare call numbers without looking at how they're made.
pub spec fn filed_as(filing: Filing, book: Book) -> CallNumber {
  opaque

  filing.call_number(book)
}

pub spec fn in_order(filing: Filing, books: [Book]) -> Bool {
  every at in 1..books.size {
    filed_as(filing, books[at - 1]) <= filed_as(filing, books[at])
  }
}

// In books that are in order, no book files later than any to its right, however far.
pub proof fn order_carries(filing: Filing, books: [Book], earlier: Size, later: Size) {
  require in_order(filing, books) and earlier <= later < books.size
  claim filed_as(filing, books[earlier]) <= filed_as(filing, books[later])

  if earlier < later { order_carries(filing, books, earlier, later - 1) }
}

pub proof fn any_part_is_in_order(filing: Filing, books: [Book], keep: fn(Book) -> Bool) {
  require in_order(filing, books)
  claim in_order(filing, books.filter(keep))

  last = books.last() else return
  rest = books[..books.size - 1]
  any_part_is_in_order(filing, rest, keep)
  prove every at, book in rest { filed_as(filing, book) <= filed_as(filing, last) } by {
    order_carries(filing, books, at, books.size - 1)
  }
}

pub fn Filing.is_in_order(self, books: [Book]) -> Bool {
  claim result == in_order(self, books)

  every at in 1..books.size { @call_number(books[at - 1]) <= @call_number(books[at]) }
}
