import ./helpers { a_to_z, bookcase_of, move, picture }

fn two_full_shelves() -> Bookcase { bookcase_of(2, [(4, "a2 c2"), (4, "b2 d2")]) }

fn swap_by_basket() -> List<Move> {
  [move((1, 1), (0, 0)), move((2, 0), (1, 1)), move((0, 0), (2, 0))]
}

test "a route can be read at any point" {
  route = Route.of(two_full_shelves(), swap_by_basket()) else panic("refused")
  expect [0, 1, 2, 3].map(count => picture(route.after(Size(count))))
    == ["|ac|bd", "c|a|bd", "c|ab|d", "|ab|cd"]
  expect route.directions(1)?.book.title == "b" and route.directions(3) is none
  expect route.carried().map(book => book.title) == ["c", "b", "c"]
  expect route.touched() == Set.of([1, 2])
  expect route.untouched().map(book => book.title) == ["a", "d"]
}

test "a route can't overfill a shelf on the way, or leave a book in the basket" {
  expect Route.of(two_full_shelves(), [move((1, 1), (2, 1)), move((2, 0), (1, 1))]) is none
  expect Route.of(two_full_shelves(), swap_by_basket()[..2]) is none
}

test "a plan has to end in order, from one shelf to the next too" {
  expect Plan.of(two_full_shelves(), swap_by_basket(), a_to_z()) is not none
  expect Plan.of(two_full_shelves(), [], a_to_z()) is none
}
