// Why no plan can do better than the best layout: the books that it leaves on a shelf are a run
// that the shelf has both before and after.
part of planner

proof fn every_plan_is_weighed(bookcase: Bookcase, filing: Filing) {
  claim every rival: Plan {
    if sorts(rival, bookcase, filing) {
      end = reached(rival.route, rival.route.moves.size)
      is_tidied(bookcase, filing, end)
        and staying(rival) <= in_common(bookcase.places[1..], end.places[1..])
    }
  } by {
    leaves_a_run(rival)
  }
}

proof fn leaves_a_run(plan: Plan) {
  spec end = reached(plan.route, plan.route.moves.size)
  claim staying(plan) <= in_common(plan.route.start.places[1..], end.places[1..])

  route = plan.route
  prove every place in 0..end.places.size {
    left_alone(route, end.places[place].books) == left_alone(route, route.start.places[place].books)
  } by {
    untouched_books_stay(route, route.moves.size, place)
  }

  shelf_by_shelf(route, route.start.places[1..], end.places[1..])
}

proof fn shelf_by_shelf(route: Route, shelves: [Shelf], tidy: [Shelf]) {
  require shelves.size == tidy.size
  require every at, shelf in shelves {
    left_alone(route, shelf.books) == left_alone(route, tidy[at].books)
  }

  claim left_alone(route, shelves.flat_map(shelf => shelf.books)).size <= in_common(shelves, tidy)

  last = shelves.size - 1
  if last < 0 { return }
  shelf_by_shelf(route, shelves[..last], tidy[..last])
  what_is_left_is_a_run(shelves[last].books, tidy[last].books, book => not is_touched(route, book))
}
