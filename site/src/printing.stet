// Takes an entered alphabet apart. One that's copied from a book or a sentence has more in it than
// its letters. It's split into pieces once, and every later step works on those.
part of alphabet

pub type Printed { pieces: List<Piece>, has_dotless_i: Bool }

// What stands between two commas, spaces or equals signs, which may be nothing. Pieces that are
// joined by "=" share a rank. `follows_space` says that only a space parts it from the one before.
data Piece { text: Text, rank: Size, follows_space: Bool }

// Greek prints its sigma as "Σσς". The ς goes before the capitals do, which leaves an ordinary pair
// to be counted with the others. The Σ can only go after them, or there would be no pair to count.
fn Printed.read(entered: Str) -> Printed {
  printed = Printed.split(without_final_sigma(with_commas(entered)))
  printed.without_capitals().without_capital_sigma()
}

// There's a piece for each part of each word, ranked by the word's position, and no other.
spec fn lists(pieces: [Piece], words: [Str]) -> Bool {
  every letter: Letter { has_piece(pieces, letter) == is_part_of(letter, words) }
}

spec fn has_piece(pieces: [Piece], letter: Letter) -> Bool {
  any piece in pieces { piece.text == letter.spelling and piece.rank == letter.rank }
}

spec fn is_part_of(letter: Letter, words: [Str]) -> Bool {
  letter.rank < words.size and words[letter.rank].parts('=').has(letter.spelling)
}

pub fn Printed.split(text: Str) -> Printed {
  claim lists(result.pieces, words_of(unicode.nfc(text)).map(word => word.text))
  claim result.has_dotless_i == (text.contains("ı") or text.contains("İ"))

  var pieces = List<Piece>()
  composed = unicode.nfc(text)
  words = words_of(composed)
  for rank, word in words {
    parts = word.text.split('=').list()
    for at, part in parts {
      invariant every letter: Letter {
        has_piece(pieces, letter)
          == (is_part_of(letter, words[..rank].map(it => it.text))
            or (letter.rank == rank and parts[..at].has(letter.spelling)))
      }

      pieces.push(Piece { text: part, rank, follows_space: word.follows_space and at == 0 })
    }
  }

  Printed { pieces, has_dotless_i: is_turkic(text) }
}

data Word { text: Str, follows_space: Bool }

fn words_of(text: Str) -> List<Word> {
  claim result.map(word => word.text) == text.parts(',').flat_map(phrase => unicode.words(phrase))

  var words = List<Word>()
  phrases = text.split(',').list()
  for done, phrase in phrases {
    invariant words.map(word => word.text) == phrases[..done].flat_map(it => unicode.words(it))

    found = unicode.words(phrase)
    words.append(List.filled_by(found.size, at => Word { text: found[at], follows_space: at > 0 }))
  }

  words
}

// An alphabet with nothing between its letters, such as "abc", has one for each character.
fn spread_if_alone(take pieces: List<Piece>) -> List<Piece> {
  [only] = pieces else return pieces
  each_one = characters(only.text)
  List.filled_by(each_one.size, rank => Piece { text: each_one[rank], rank, follows_space: true })
}

fn characters(text: Str) -> List<Str> { unicode.graphemes(text).list() }

fn without_final_sigma(text: Str) -> Text { text.replace("Σ σ ς", "Σ σ").replace("σς", "σ") }

// "Σσ" is one letter even in an alphabet where nothing else was paired.
fn Printed.without_capital_sigma(take self) -> Printed {
  for edit piece in @pieces { piece.text = piece.text.replace("Σσ", "σ") }
  self
}

fn with_commas(text: Str) -> Text {
  var marked = ""
  for char in text.chars {
    marked.push_char(if separates_letters(char) { ',' } else { char })
  }

  marked
}

// These count as a comma does. A single quotation mark doesn't, since it may be an apostrophe.
fn separates_letters(char: Char) -> Bool {
  [full_stops, semicolons, double_quotes].any(marks => marks.chars.has(char)) or is_bracket(char)
}

const full_stops = ".。．｡﹒։۔።।"
const semicolons = ";\u{37e}；﹔؛፤"
const double_quotes = "\"“”„\u{201f}«»\u{ff02}\u{275d}\u{275e}"

// Unicode counts the low ‚ and the East Asian quotation marks as brackets.
fn is_bracket(char: Char) -> Bool {
  char is '<' | '>'
    or (char != '‚' and unicode.category(char) is :open_punctuation | :close_punctuation)
}
