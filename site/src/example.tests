import ./planner

test "the example can be sorted, and shows off the basket" {
  bookcase = library().bookcase() else panic("a shelf is overfilled")
  :ready(plan, 0) = planner.plan(bookcase, library().filing()) else panic("no plan")
  expect plan.route.moves.any(move => move.to.place == 0)
}
