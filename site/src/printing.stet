// An alphabet that's copied from a book or a sentence has more in it than its letters.
part of alphabet

// The alphabet as `read_literally` needs it. Greek's two small sigmas are one letter, with or
// without their capital, even where no other letter has one.
fn bare_letters(entered: Str) -> Text {
  text = entered.chars.map(char => if separates_letters(char) { "," } else { "{char}" }).join("")
  without_capitals(text.replace("Σ σ ς", "Σ σ").replace("σς", "σ")).replace("Σσ", "σ")
}

// These count as a comma does. A single quotation mark doesn't, since it may be an apostrophe.
fn separates_letters(char: Char) -> Bool {
  [full_stops, semicolons, double_quotes].any(marks => marks.chars.has(char)) or is_bracket(char)
}

const full_stops = ".。．｡﹒։۔።।"
const semicolons = ";\u{37e}；﹔؛፤"
const double_quotes = "\"“”„\u{201f}«»\u{ff02}\u{275d}\u{275e}"

// Unicode counts the low ‚ and the East Asian quotation marks as brackets.
fn is_bracket(char: Char) -> Bool {
  char is '<' | '>'
    or (char != '‚' and unicode.category(char) is :open_punctuation | :close_punctuation)
}
