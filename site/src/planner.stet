// Works out the moves. They aren't trusted, since `Plan.of` checks whatever the search comes up
// with.
import ./bookcase { Bookcase, Move, all_are_shelved, as_read, basket, in_line }
import ./books { Shelf, Width, max_thickness }
import ./filing { Filing, filed_as }
import ./floor { Floor, Transfer }
import ./layout {
  Candidate, Layout, has_simple_order, in_common, is_tidied, reordered_layouts, simple_layouts,
}
import ./placing { Placer }
import ./route { Plan, Route, is_touched, left_alone, reached, untouched_books_stay }
import ./run { what_is_left_is_a_run }
import ./search { Budget, search_gently }

part lemmas/planner

// `extra` counts the books that are only touched because the basket is tight. A jam comes with a
// width of basket that's known to be enough.
pub type Outcome =
  | ready(plan: Plan, extra: Int)
  | too_little_shelf
  | too_many_orders
  | jammed(enough: Width?)

const layouts_to_try = 8
const positions_per_layout = 120_000

// The plan puts these very books in order, with a basket of any width.
pub spec fn sorts(plan: Plan, bookcase: Bookcase, filing: Filing) -> Bool {
  plan.filing == filing
    and plan.route.start.catalog == bookcase.catalog
    and plan.route.start.places[1..] == bookcase.places[1..]
    and plan.route.start.places[basket].books == bookcase.places[basket].books
}

pub spec fn staying(plan: Plan) -> Int { left_alone(plan.route, as_read(plan.route.start)).size }

// The plan ends with all the copies thinner first, or all in the order in which they began.
pub spec fn orders_copies_simply(plan: Plan) -> Bool {
  end = reached(plan.route, plan.route.moves.size)
  has_simple_order(plan.filing, in_line(plan.route.start), as_read(end))
}

// Where copies don't differ in thickness, that's true of every plan. So the claims here then cover
// every way of sorting the shelves.
pub proof fn equal_copies_leave_no_choice(plan: Plan) {
  require every one in plan.route.start.catalog {
    every other in plan.route.start.catalog {
      filed_as(plan.filing, one) != filed_as(plan.filing, other) or one.thickness == other.thickness
    }
  }

  claim orders_copies_simply(plan)

  all_are_shelved(reached(plan.route, plan.route.moves.size))
}

// No plan that orders the copies simply leaves more than `extra` more books untouched than this
// one.
pub spec fn is_within(extra: Int, plan: Plan) -> Bool {
  every rival: Plan {
    if sorts(rival, plan.route.start, plan.filing) and orders_copies_simply(rival) {
      staying(rival) <= staying(plan) + extra
    }
  }
}

// The two simple orders of the copies are tried first, and the others only if neither gives a plan.
pub fn plan(bookcase: Bookcase, filing: Filing) -> Outcome {
  claim if result is :ready(found, extra) {
    found.route.start == bookcase and found.filing == filing and is_within(extra, found)
  }

  // She's only told that the books wouldn't fit if there's no plan, with the copies in any order.
  claim if result is :too_little_shelf {
    every rival: Plan { not sorts(rival, bookcase, filing) }
  }

  proof every_plan_is_weighed(bookcase, filing)
  simple = simple_layouts(bookcase, filing, layouts_to_try)
  if best_plan(bookcase, filing, simple) is some((found, untouched)) {
    return :ready(found, max(most_staying(simple) - untouched, 0))
  }

  others = match reordered_layouts(bookcase, filing, layouts_to_try) {
    :found(candidates) => candidates.filter(candidate => not simple.has(candidate))
    :none_fits => return :too_little_shelf
    :too_many_orders => {
      return if simple.is_empty() { :too_many_orders } else { jam(bookcase, simple) }
    }
  }

  // `extra` and the suggested basket both say what a larger basket would do. With one, she'd get a
  // plan for a simple order if any fits, and the others would never be tried.
  with_larger_basket = if simple.is_empty() { others } else { simple }
  (found, untouched) =
    best_plan(bookcase, filing, others) else return jam(bookcase, with_larger_basket)
  :ready(found, max(most_staying(with_larger_basket) - untouched, 0))
}

// The most books that any of these layouts lets stay.
fn most_staying(candidates: [Candidate]) -> Int {
  candidates.map(candidate => candidate.most).max() else 0
}

// The books fit in these orders, but no way was found to get them there.
fn jam(bookcase: Bookcase, candidates: [Candidate]) -> Outcome {
  :jammed(enough_basket(bookcase, candidates[0].layouts[0]))
}

// The better of a plan that she already has and a new one, with its `extra`.
pub fn improve(known: Plan) -> (Plan, Int) {
  claim result.0.route.start == known.route.start and result.0.filing == known.filing
  claim is_within(result.1, result.0) and staying(result.0) >= staying(known)
  claim if plan(known.route.start, known.filing) is :ready(fresh, _) {
    staying(result.0) >= staying(fresh)
  }

  start = known.route.start
  proof every_plan_is_weighed(start, known.filing)
  most = match plan(start, known.filing) {
    :ready(fresh, extra) if fresh.route.is_easier_than(known.route) => return (fresh, extra)
    :ready(fresh, extra) => fresh.route.untouched().size + extra
    else => most_staying(simple_layouts(start, known.filing, 1))
  }

  // The known plan may have its copies in any order, so it can do even better than that.
  (known, max(most - known.route.untouched().size, 0))
}

// Each order of the copies gets a search of its own, since with a tight basket the one that
// promises more may do worse, or jam. The plan comes with how many books it leaves untouched.
fn best_plan(bookcase: Bookcase, filing: Filing, candidates: [Candidate]) -> (Plan, Int)? {
  claim if result is some((found, untouched)) {
    found.route.start == bookcase and found.filing == filing and untouched == staying(found)
  }

  var best: (Plan, Int)? = none
  for candidate in candidates {
    to_beat = best?.1 else -1
    if candidate.most <= to_beat { continue }
    moves = best_moves(bookcase, candidate.layouts) else continue
    checked = Plan.of(bookcase, moves, filing) else panic("the planner's moves break a rule")
    untouched = checked.route.untouched().size
    if untouched > to_beat { best = (checked, untouched) }
  }

  best
}

// Nearly always the first layout works. With a tight basket, a later one may do better.
fn best_moves(bookcase: Bookcase, layouts: [Layout]) -> List<Move>? {
  var best: List<Move>? = none, most_spared = -1
  for layout in layouts {
    if layout.staying() <= most_spared { break }
    (transfers, spared) = bring_home(Floor.of(bookcase, layout)) else continue
    if spared <= most_spared { continue }

    var placer = Placer(bookcase, layout)
    for transfer in transfers { placer.carry(transfer) }
    placer.settle_the_rest()
    best = placer.moves
    most_spared = spared
  }

  best
}

// Gets every book onto its own shelf, and counts those that were spared. A transfer can always be
// taken back, so no choice made here can spoil a later one. Each round lowers the unrest.
fn bring_home(take floor: Floor) -> (List<Transfer>, Int)? {
  var transfers = List<Transfer>(), budget = Budget { positions: positions_per_layout }
  while floor.unrest > 0 {
    round: List<Transfer> = match easy_transfer(floor) {
      some(transfer) => [transfer]
      none => try make_room(floor, edit budget)
    }

    for transfer in round { floor.transfer(transfer) }
    transfers.extend(round)
  }

  (transfers, floor.items.count(item => item.is_spared))
}

// A book that fits on its own shelf right away. To keep the basket light, its books go first, and
// then those that are in their way.
fn easy_transfer(floor: Floor) -> Transfer? {
  awaited = Set.of(floor.items.filter(item => item.place == basket).map(item => item.home))
  var best: (Int, Size)? = none
  for book, item in floor.items {
    if not item.is_astray() or floor.shortfall(item) > 0 { continue }
    urgency = if item.place == basket { 2 } else if awaited.has(item.place) { 1 } else { 0 }
    if urgency > (best?.0 else -1) { best = (urgency, book) }
  }

  (_, book) = try best
  Transfer { book, to: floor.items[book].home }
}

// No book fits on its own shelf, so some have to step aside.
fn make_room(start: Floor, edit budget: Budget) -> List<Transfer>? {
  waiting = thinnest_waiting(start)
  search_gently(start, edit budget, floor => distance_to_progress(floor, start.unrest, waiting))
}

// The least room that's missing for a waiting book whose arrival would bring the unrest below what
// it was. It's 0 once that has happened.
fn distance_to_progress(floor: Floor, unrest_before: Int, waiting: [Size]) -> Int {
  if floor.unrest < unrest_before { return 0 }
  var nearest = max_thickness
  for book in waiting {
    item = floor.items[book]
    if item.is_astray() and floor.unrest - item.unrest() < unrest_before {
      nearest = min(nearest, floor.shortfall(item))
    }
  }

  1 + nearest
}

// For each shelf, the thinnest book that's waiting to go there.
fn thinnest_waiting(floor: Floor) -> List<Size> {
  var by_home = Map<Size, Size>()
  for book, item in floor.items {
    if not item.is_astray() { continue }
    edit thinnest = by_home.get_or_insert(item.home, book)
    if item.thickness < floor.items[thinnest].thickness { thinnest = book }
  }

  by_home.values()
}

// Tries baskets that are wider by 1 cm, 2 cm, 4 cm and so on.
fn enough_basket(bookcase: Bookcase, layout: Layout) -> Width? {
  var more = 10
  while Width.of(bookcase.places[basket].width + more) is some(width) {
    roomier = Bookcase.of(bookcase.shelves(), width, in_basket: bookcase.in_basket())
      else panic("the books haven't changed")
    if bring_home(Floor.of(roomier, layout)) is not none { return width }
    more *= 2
  }

  none
}
