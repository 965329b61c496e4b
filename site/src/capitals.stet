// Schoolbooks print an alphabet as "Аа Бб Вв", or "А а, Б б, В в". This takes the capitals out.
part of alphabet

// A letter as it was typed, and the mark that parts it from the one before.
data Piece { mark: Mark, text: Text }

table Mark | text: Str {
  space    | " "
  comma    | ", "
  equals   | "="
}

// If more than half of the letters are a capital with its own small letter, each of those becomes
// the small letter. Any other alphabet is left as it is, so that the Danish "Å=Aa" keeps its "aa".
fn without_capitals(entered: Str) -> Text {
  (pieces, has_dotless_i) = (pieces_of(unicode.nfc(entered)), is_turkic(entered))
  var small = "", pairs = 0, others = 0, at = 0
  while pieces.get(at) is some(piece) {
    spaced = spaced_pair(pieces, at, has_dotless_i)
    at += if spaced is none { 1 } else { 2 }
    pair: Text? = if spaced is none { joined_pair(piece.text, has_dotless_i) } else { spaced }
    if pair is not none { pairs += 1 } else if not piece.text.is_empty() { others += 1 }
    small.add("{piece.mark.text}{pair else fold_case(piece.text, has_dotless_i)}")
  }

  if pairs > others { small } else { entered }
}

fn pieces_of(text: Str) -> List<Piece> {
  var pieces = List<Piece>()
  for phrase in text.split(',') {
    var mark = Mark.comma
    for word in unicode.words(phrase) {
      for letter in word.split('=') {
        pieces.push(Piece { mark, text: letter })
        mark = :equals
      }

      mark = :space
    }
  }

  [only] = pieces else return pieces
  characters(only.text).map(letter => Piece { mark: :space, text: letter })
}

// Each of these three returns the pair's small letter.
fn pair_of(capital: Str, small: Str, has_dotless_i: Bool) -> Text? {
  if unicode.lower(capital) == capital or unicode.lower(small) != small { return none }
  letter = fold_case(small, has_dotless_i)
  if fold_case(capital, has_dotless_i) == letter { letter } else { none }
}

fn joined_pair(text: Str, has_dotless_i: Bool) -> Text? {
  capital = unicode.first_graphemes(text, unicode.grapheme_count(text) / 2)
  pair_of(capital, text[capital.size..], has_dotless_i)
}

fn spaced_pair(pieces: [Piece], at: Int, has_dotless_i: Bool) -> Text? {
  (capital, small) = (pieces[at], try pieces.get(at + 1))
  if small.mark is not :space { return none }
  letter = try pair_of(capital.text, small.text, has_dotless_i)

  // "Ll ll" is the one letter "ll", unless that would leave the alphabet with no "l".
  single = joined_pair(capital.text, has_dotless_i) else return letter
  mentions = pieces.count(piece => {
    (joined_pair(piece.text, has_dotless_i) else fold_case(piece.text, has_dotless_i)) == single
  })

  if mentions > 1 { letter } else { none }
}
