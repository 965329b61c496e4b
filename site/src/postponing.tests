import ./bookcase { Bookcase }
import ./books { Book }
import ./helpers {
  SmallBook, a_to_z, bookcase_of, jumbled, move, planned, small_bookcase, story, with_returns,
}
import ./planner

fn route_of(start: Bookcase, moves: [Move]) -> Route {
  Route.of(start, moves) else panic("refused")
}

fn put_off(start: Bookcase, moves: [Move]) -> Route { first_move_last(route_of(start, moves)) }

expect story(first_move_last(planned(bookcase_of(0, [(5, "d1 e1 f1 a1 b1")])).route))
  == ["|bdefa", "|abdef"]

test "a move waits if its shelf has just room for the book that's coming, and not with less" {
  moves = [move((1, 1), (2, 1)), move((2, 0), (1, 1))]
  expect story(put_off(bookcase_of(0, [(6, "a2 c2"), (6, "b2 d2")]), moves)) == ["|abc|d", "|ab|cd"]
  expect put_off(bookcase_of(0, [(5, "a2 c2"), (6, "b2 d2")]), moves) fails :frees_room
}

test "a book can't wait in the basket if another needs its room there" {
  start = with_returns(bookcase_of(0, [(6, "b2 d2"), (4, "c2 e2")]), "a2")
  moves = [move((0, 0), (1, 0)), move((2, 0), (0, 0)), move((1, 2), (2, 0)), move((0, 0), (1, 2))]
  expect put_off(start, moves) fails :frees_room
}

test "a book's first move can't come after its second, however much room there is" {
  moves = [move((1, 0), (0, 0)), move((0, 0), (1, 1))]
  expect put_off(bookcase_of(9, [(9, "b1 a1")]), moves) fails :moves_again
}

// With a tight basket, a plan now and then has such a move. The total mustn't change, so it's kept.
test "a book that was only to pass the one that's put off is still picked up" {
  start = with_returns(bookcase_of(0, [(3, "a1 b1")]), "c1")
  expect story(put_off(start, [move((0, 0), (1, 1)), move((1, 2), (1, 1))])) == ["c|ab", "|abc"]
}

// Each move's book, and the places that it goes from and to.
fn errands(route: Route) -> List<(Book, Size, Size)> {
  carried = route.carried()
  List.filled_by(carried.size, at => {
    (carried[at], route.moves[at].from.place, route.moves[at].to.place)
  })
}

// Runs the errands with no thought for where in a row a book stands.
fn can_be_run(start: Bookcase, listed: [(Book, Size, Size)]) -> Bool {
  var places = copy start.places
  for (book, from, to) in listed {
    _ = places[from].books.remove(places[from].books.find(book) else return false)
    places[to].books.push(book)
    if places[to].room() < 0 { return false }
  }

  true
}

// At every move of a plan, she tries to put off two before she makes one.
fn check_every_move(take route: Route) {
  end = route.end()
  while not route.moves.is_empty() {
    for _ in 0..2 {
      before = errands(route)
      wanted = before[1..] + before[..1]
      route = first_move_last(route) catch _ {
        expect not can_be_run(route.start, wanted)
        break
      }

      expect errands(route) == wanted and route.end() == end
    }

    route = route_of(route.after(1), route.moves[1..])
  }
}

test "on small, tight shelves, a move is put off whenever the others can be made first" (
  drawn: [SmallBook; 8],
  spare: [u8; 3],
  width: u8,
) {
  start = small_bookcase(drawn, spare, [1, 2, 3, 15][width % 4], 8)
  if planner.plan(start, a_to_z()) is :ready(found, _) { check_every_move(found.route) }
}

test "so it is in a library of real books, with returns in the basket" {
  set_time_limit(120s)
  start = jumbled(each(0..2), 4, each(20, 60, 400), 100, 200)
  check_every_move(planned(with_returns(start, "a15 b25")).route)
}
