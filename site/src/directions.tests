import ./helpers { bookcase_of, move }

// Writes a move as "a[b]c > d[b]", with the book between its neighbors before and after.
fn told(from: (Size, Size), to: (Size, Size)) -> Text {
  bookcase = bookcase_of(9, [(9, "a1 b1 c1 d1"), (9, "e1")])
  step = move(from, to)
  if not bookcase.allows(step) { panic("the move was refused") }
  directions = Directions.of(bookcase, step)
  [directions.from, directions.to]
    .map(gap => "{gap.left?.title else ""}[{directions.book.title}]{gap.right?.title else ""}")
    .join(" > ")
}

expect told((1, 1), (2, 1)) == "a[b]c > e[b]"
expect told((1, 3), (2, 0)) == "c[d] > [d]e"
expect told((2, 0), (0, 0)) == "[e] > [e]"

// Along one shelf, the book has left a gap by the time that it's put back.
expect told((1, 0), (1, 2)) == "[a]b > c[a]d"
expect told((1, 2), (1, 1)) == "b[c]d > a[c]b"
