import ./directions { Directions }
import ./helpers { bookcase_of, move }

test "books, shelves and the basket share one scale" {
  picture = Picture.of(bookcase_of(100, [(400, "a20 b35"), (200, "c10")]).places)
  expect picture.ledges.map(ledge => ledge.width) == [200.0, 800.0, 400.0]
  expect picture.spines.map(spine => (spine.left, spine.width, spine.floor))
    == [(50.0, 40.0, 248.0), (90.0, 70.0, 248.0), (50.0, 20.0, 426.0)]
}

test "a book moving right along its shelf is pointed past its new neighbor" {
  bookcase = bookcase_of(100, [(400, "b20 a35 c10")])
  step = move((1, 0), (1, 1))
  if not bookcase.allows(step) { panic("refused") }
  gap = Directions.of(bookcase, step).to
  expect Picture.of(bookcase.places).point_of(gap) == Point { x: 160.0, y: 248.0 }
}
