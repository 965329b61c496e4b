import ./books { Width }
import ./helpers { a_to_z, bookcase_of, move, story, with_returns }

fn routine_for(returns: Str, shelves: [(Width, Str)]) -> Route {
  routine(with_returns(bookcase_of(0, shelves), returns), a_to_z())
}

test "the thickest goes first, in filing order on a tie, to the first shelf with room" {
  expect story(routine_for("a1 c2 b2 d3", [(4, "z2"), (9, "y1")]))
    == ["acb|z|yd", "ac|zb|yd", "a|zb|ydc", "|zb|ydca"]
}

test "a book that fits nowhere stays, and thinner ones are still shelved" {
  expect story(routine_for("a1 b5 c2", [(4, "z2"), (1, "")])) == ["ab|zc|", "b|zc|a"]
  expect story(routine_for("a1", [])) == []
}

test "saved moves are refused if they leave a book that fits, or pick one off a shelf" {
  start = with_returns(bookcase_of(0, [(9, "a1 b1")]), "c1")
  expect check(start, [move((0, 0), (1, 2))]) is not none
  expect check(start, []) is none
  expect check(start, [move((0, 0), (1, 2)), move((1, 0), (1, 1))]) is none
}
