import ./helpers {
  bookcase_of, guessed, jumbled, measured, move, picture, planned, story, with_returns,
}

test "there's nothing to do while the basket is empty" {
  route = planned(bookcase_of(2, [(4, "a2 c2"), (4, "b2 d2")])).route
  expect story(routine(route, 0)) == [] and story(routine(route, 3)) == []
}

test "a book goes to its own place if that has room, and otherwise to any shelf that has" {
  route = planned(bookcase_of(2, [(4, "a2 c2"), (4, "b2 d2")])).route
  expect picture(route.after(1)) == "b|ac|d"
  expect story(routine(route, 1)) == ["|ac|db"]
  expect story(routine(route, 2)) == ["|ab|cd"]
}

test "a book that could go anywhere goes where it belongs" {
  start = bookcase_of(1, [(9, "a1 b1"), (9, "f1 c1 e1 g1 d1")])
  moves = [move((2, 4), (0, 0)), move((2, 0), (2, 2)), move((0, 0), (2, 1))]
  route = Route.of(start, moves) else panic("refused")
  expect story(routine(route, 1)) == ["|ab|fcdeg"]
}

test "scattered gaps are gathered for a book that fits none of them" {
  start = bookcase_of(2, [(3, "a1 b2"), (2, "c1 d1"), (1, "")])
  moves = [
    move((1, 1), (0, 0)),
    move((2, 0), (1, 1)),
    move((2, 0), (3, 0)),
    move((1, 0), (1, 1)),
    move((1, 0), (1, 1)),
    move((0, 0), (2, 0)),
  ]

  route = Route.of(start, moves) else panic("refused")
  expect picture(route.after(2)) == "b|ac|d|"
  expect routine(route, 2).moves.size == 2
}

test "on full shelves, a routine takes at most three moves more than the basket has books" {
  for seed in 0..3 {
    route = planned(jumbled(seed, 4, [0, 3, 10][seed], 100, 200)).route
    for done in 0..=route.moves.size {
      found = routine(route, done)
      expect found.end().in_basket().is_empty()
      expect found.moves.size <= found.start.in_basket().size + 3
    }
  }
}

test "on ten shelves with no room to spare, the routine is still far shorter than carrying on" {
  set_time_limit(120s)
  route = planned(jumbled(1, 10, 0, 100, 2000)).route
  expect route.until_basket_is_empty(105).moves.size > 60
  expect routine(route, 105).moves.size <= 12
}

test "one book finds a place when twenty shelves each have a sliver of room" {
  set_time_limit(120s)
  route = planned(jumbled(0, 20, 3, 100, 3000)).route
  found = routine(route, 20)
  expect found.start.in_basket().size == 1
  expect found.moves.size <= 12
}

// The room for the basket's books may have to be collected from every shelf that has any. So a
// routine grows with those shelves, but never with how much of the plan is left.
test "whenever she stops, it takes a move a book, and four for each shelf that has room" {
  set_time_limit(120s)
  (seed, spare) = (each(0..2), each(0, 1, 3))
  thicknesses = if each(true, false) { guessed } else { measured }
  route = planned(jumbled(seed, each(8, 20), spare, 100, 3000, thicknesses: thicknesses)).route
  for done in 0..route.moves.size by 31 {
    found = routine(route, done)
    with_room = found.start.shelves().count(shelf => shelf.room() > 0)
    expect found.moves.size <= found.start.in_basket().size + 4 * with_room
  }
}

test "a basket of thirty returns is emptied onto nine shelves in about a move a book" {
  set_time_limit(120s)
  start = with_returns(jumbled(each(0..2), 9, 100, 0, 70), "a15 b25 c30 ".repeat(10))
  route = planned(start).route
  for done in [0, 20, 60] {
    found = routine(route, Size(done))
    expect found.end().in_basket().is_empty()
    expect found.moves.size <= found.start.in_basket().size + 4
  }
}
