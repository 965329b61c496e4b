// Evenings that an older version of the page began. Those versions misread some alphabets and
// numbers, so their saved moves may end in an order that's now known to be wrong. Such an evening
// is outdated. It's still followed, since there may be books in the basket, and mended if possible.
part of evening

// What an older version didn't understand. The one that misread capitals misread the marks too.
pub table Misreading | subject: Str {
  marks              | "the marks in alphabets and numbers"
  capitals           | "an alphabet's capitals"
}

// The languages, with their alphabets as that version read them.
fn Misreading.filing(self, languages: [Language]) -> Filing {
  Filing { sections: languages.map(language => (language.id, @alphabet(language.alphabet))) }
}

fn Misreading.alphabet(self, entered: Str) -> Alphabet {
  printed = Printed.split(entered)
  Alphabet.of(if self is :marks { printed.without_capitals() } else { printed })
}

// Both versions left a number's thousands marks in, so "20,000" filed as 20.
fn older_spelling(alphabet: Alphabet, name: Str) -> List<Symbol> {
  alphabet.spell_as_written(alphabet.in_small_letters(name))
}

// A book whose language has gone missing is damaged, and files as it does today.
fn older_call_number(filing: Filing, book: Book) -> CallNumber {
  claim result.section
    == (filing.sections.find_where(section => section.0 == book.language) else filing.sections.size)
  claim if filing.sections.get(result.section) is some((_, alphabet)) {
    (author, title) = (older_spelling(alphabet, book.author), older_spelling(alphabet, book.title))
    result.title == title and result.author == if author.is_empty() { title } else { author }
  }

  section = filing.sections.find_where(((id, _)) => id == book.language)
    else return filing.call_number(book)
  alphabet = filing.sections[section].1
  author = older_spelling(alphabet, book.author)
  CallNumber.of(section, author, older_spelling(alphabet, book.title))
}

spec fn was_in_order(filing: Filing, books: [Book]) -> Bool {
  opaque

  every at in 1..books.size {
    older_call_number(filing, books[at - 1]) <= older_call_number(filing, books[at])
  }
}

// Some older version took these books to be in order.
spec fn is_misread_order(languages: [Language], books: [Book]) -> Bool {
  any misreading in Misreading.all { was_in_order(misreading.filing(languages), books) }
}

fn Misreading.explains(self, languages: [Language], books: [Book]) -> Bool {
  claim result == was_in_order(@filing(languages), books)

  filing = @filing(languages)
  every at in 1..books.size {
    older_call_number(filing, books[at - 1]) <= older_call_number(filing, books[at])
  }
}

// The first misreading that puts the books in this order, if any does.
fn Misreading.behind(languages: [Language], books: [Book]) -> Misreading? {
  claim (result is not none) == is_misread_order(languages, books)

  Misreading.all.first_where(misreading => misreading.explains(languages, books))
}

pub fn Walk.is_outdated(self) -> Bool { @misreading is not none }

// An evening that misread capitals carries on as it was planned.
pub fn Walk.needs_mending(self) -> Bool { not @is_stopping and @misreading is some(:marks) }

// Replaces the moves that she has yet to make. It's no correction, since she wouldn't want to undo
// it. If there's no plan for the right order, she keeps the moves that she has.
pub fn Evening.mend_outdated_plan(edit self) {
  claim self == Evening { ..old self, tidying: @tidying }

  // The books stand where they did, by the same moves, and now end in order.
  claim self == old self
    or ((old self).walk() is some(before)
      and before.is_outdated()
      and @walk() is some(after)
      and not after.is_outdated()
      and after.done == before.done
      and after.route.moves[..after.done] == before.route.moves[..before.done]
      and reached(after.route, after.done) == reached(before.route, before.done))

  walk = @walk() else return
  if not walk.needs_mending() { return }
  rest = sorting_route(@record()) else return
  proof route.branches_off(walk.route, walk.done, rest.moves)
  proof route.goes_by_places(walk.now(), rest.start, rest.moves)
  prove rest.start.places == walk.now().places
  moves = walk.route.moves[..walk.done] + rest.moves
  prove moves[..walk.done] == walk.route.moves[..walk.done]
  prove outcome(walk.route.start, moves) is some(end)
    and end.in_basket().is_empty()
    and in_order(@library.filing(), as_read(end))
  @tidying = Leg { moves, done: walk.done }
  prove is_sound(@stage())
}
