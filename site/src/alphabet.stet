// An alphabet as someone entered it, and the order that it gives to words.
import unicode

part printing, capitals, spelling, lemmas/spelling

// A letter may be several characters long, as the Czech "ch" is. Letters that file as one, which
// are entered as "a=ä", share a rank.
pub data Letter { spelling: Text, rank: Size }

pub type Alphabet { pub readonly letters: List<Letter>, has_dotless_i: Bool }
  claim every letter in @letters { not letter.spelling.is_empty() }

// The alphabet has each piece's letter, at the piece's rank, and no other. If there's only one
// piece, each of its characters is a letter.
spec fn has_letters_of(alphabet: Alphabet, printed: Printed) -> Bool {
  alphabet.has_dotless_i == printed.has_dotless_i and every letter: Letter {
    alphabet.letters.has(letter) == (not letter.spelling.is_empty() and is_listed(letter, printed))
  }
}

spec fn is_listed(letter: Letter, printed: Printed) -> Bool {
  if printed.pieces is [only] {
    each_one = characters(fold_case(only.text, printed.has_dotless_i))
    return letter.rank < each_one.size and each_one[letter.rank] == letter.spelling
  }

  any piece in printed.pieces {
    piece.rank == letter.rank and fold_case(piece.text, printed.has_dotless_i) == letter.spelling
  }
}

pub fn Alphabet.read(entered: Str) -> Alphabet {
  claim has_letters_of(result, Printed.read(entered))

  Alphabet.of(Printed.read(entered))
}

pub fn Alphabet.of(printed: Printed) -> Alphabet {
  claim has_letters_of(result, printed)

  pieces = spread_if_alone(folded(printed.pieces, printed.has_dotless_i))
  letters = pieces.map(piece => Letter { spelling: piece.text, rank: piece.rank })
  Alphabet {
    letters: letters.filter(letter => not letter.spelling.is_empty()),
    has_dotless_i: printed.has_dotless_i,
  }
}

// The spellings that share each rank, in order.
pub fn Alphabet.groups(self) -> List<List<Text>> {
  var by_rank = Map<Size, List<Text>>()
  for letter in @letters { by_rank.get_or_insert(letter.rank, []).push(letter.spelling) }
  by_rank.values()
}

// The first letter that was entered twice, which leaves its place in doubt.
pub fn Alphabet.repeated(self) -> Text? {
  claim (result is none) == @letters.all_distinct(letter => letter.spelling)

  for at, letter in @letters {
    if @letters[..at].any(earlier => earlier.spelling == letter.spelling) { return letter.spelling }
  }

  none
}
