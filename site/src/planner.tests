import random
import ./books { Book, Thickness, max_width }
import ./helpers {
  SmallBook, a_to_z, bookcase_of, jumbled, measured, planned, small_bookcase, story, with_returns,
}

fn route_for(basket_width: Width, shelves: [(Width, Str)]) -> Route {
  planned(bookcase_of(basket_width, shelves)).route
}

expect story(route_for(0, [(9, "a1 b1"), (9, "c1")])) == []
expect story(route_for(0, [(3, "c1 a1 b1")])) == ["|abc"]
expect story(route_for(0, [(3, "a1 c1 d1"), (3, "b1 e1")])) == ["|ac|dbe", "|abc|de"]

test "two full shelves trade books by way of the basket" {
  expect story(route_for(2, [(4, "a2 c2"), (4, "b2 d2")])) == ["b|ac|d", "b|a|cd", "|ab|cd"]
}

test "a book too thick for the basket waits on a shelf with room" {
  expect story(route_for(1, [(4, "a2 c2"), (5, "b2 d3"), (3, "e1")]))
    == ["|ac|d|eb", "|a|cd|eb", "|ab|cd|e"]
}

test "a book that's in order steps aside only when the basket leaves no choice" {
  shelves: List<(Width, Str)> = [(4, "a1 d3"), (6, "b3 e1")]
  expect plan(bookcase_of(3, shelves), a_to_z()) is :ready(_, 0)
  expect plan(bookcase_of(1, shelves), a_to_z()) is :ready(_, 1)
}

test "many pamphlets make way for one thick book" {
  pamphlets = "y1 ".repeat(30)
  route = route_for(29, [(31, "a1 {pamphlets}"), (32, "b30 z1")])
  expect route.touched().size == 31
}

test "a jam comes with a basket that would do" {
  expect plan(bookcase_of(5, [(40, "a20 c20"), (40, "b20 d20")]), a_to_z()) is :jammed(some(25))
}

expect plan(bookcase_of(9, [(3, "a2 c1"), (3, "b2 d1")]), a_to_z()) is :too_little_shelf

test "real libraries need no extra books moved, and few moves twice" (seed: u8) {
  spare = [0, 3, 10, 40][seed % 4]
  :ready(found, extra) =
    plan(jumbled(seed, 4, spare, 100, 5 + Int(seed)), a_to_z()) else panic("no plan")
  expect extra == 0
  expect found.route.moves.size <= found.route.touched().size * 3 / 2 + 2
}

test "books of odd thicknesses are sorted with a basket that holds the thickest twice over" (
  seed: u8,
) {
  bookcase = jumbled(seed, 5, [0, 1, 3, 10][seed % 4], 100, 1000, thicknesses: measured)
  expect plan(bookcase, a_to_z()) is :ready(_, 0)
}

test "400 books on full shelves are sorted with a basket that just holds the thickest" {
  expect plan(jumbled(1, 20, 0, 50, 3000), a_to_z()) is :ready(_, 0)
}

type Copies = in_any_order | thinner_first | as_they_stand

// A plan has to match the better of two orders, or the best of all if neither can be reached.
fn to_match(start: Bookcase) -> Int? {
  simple = [Copies.thinner_first, :as_they_stand].filter_map(it => fewest_touched(start, it))
  if simple.is_empty() { fewest_touched(start, :in_any_order) } else { simple.min() }
}

// This tries every set of books, and every way to carry those about.
fn fewest_touched(start: Bookcase, copies: Copies) -> Int? {
  var fewest: Int? = none
  for bits in 0..(1 << start.catalog.size) {
    may_touch = List.filled_by(start.catalog.size, at => (bits >> at) % 2 == 1)
    count = may_touch.count(may => may)
    if count < (fewest else 99) and can_sort(start, may_touch, copies) { fewest = count }
  }

  fewest
}

fn can_sort(start: Bookcase, may_touch: [Bool], copies: Copies) -> Bool {
  books = start.catalog
  var origin = List<Size>(), kept = List<Book>()
  for at, shelf in start.shelves() { origin.grow_by(shelf.books.size, at + 1) }
  origin.grow_by(start.in_basket().size, basket)
  for at, book in books {
    if not may_touch[at] { kept.push(book) }
  }

  if any at in 1..kept.size { is_after(kept[at - 1], kept[at], copies) } { return false }

  var seen = Set.of([origin]), pending: List<List<Size>> = [origin]
  while pending.pop() is some(places) {
    if are_on_the_right_shelves(books, places, copies) { return true }
    for next in one_move_from(start, places, may_touch) {
      if not seen.has(next) { pending.push(next) }
      seen.add(next)
    }
  }

  false
}

fn one_move_from(start: Bookcase, places: [Size], may_touch: [Bool]) -> List<List<Size>> {
  var room: List<Int> = start.places.map(place => Int(place.width)), found = List<List<Size>>()
  for at, book in start.catalog { room[places[at]] -= book.thickness }
  for at, book in start.catalog {
    for to in 0..room.size {
      if not may_touch[at] or book.thickness > room[to] { continue }
      var next: List<Size> = places
      next[at] = to
      found.push(next)
    }
  }

  found
}

fn are_on_the_right_shelves(books: [Book], places: [Size], copies: Copies) -> Bool {
  not places.has(basket) and every a in 0..books.size {
    every b in 0..books.size {
      places[a] >= places[b] or not is_after(books[a], books[b], copies)
    }
  }
}

// The ids run in the order that the books stand, with the basket's last.
fn is_after(a: Book, b: Book, copies: Copies) -> Bool {
  if a.title != b.title { return a.title > b.title }
  match copies {
    :in_any_order => false
    :thinner_first => a.thickness > b.thickness
    :as_they_stand => a.id > b.id
  }
}

test "with a roomy basket, neither order of the copies touches fewer books" (
  books: List<SmallBook>,
  spare: [u8; 3],
) {
  bookcase = small_bookcase(books, spare, 15, 5)
  match plan(bookcase, a_to_z()) {
    :ready(found, extra) => {
      touched = found.route.touched().size
      expect extra == 0 and to_match(bookcase) is some(most) and touched <= most
      expect fewest_touched(bookcase, :in_any_order) is some(fewest) and fewest <= touched
    }
    :too_little_shelf => expect to_match(bookcase) is none
    :jammed(_) | :too_many_orders => expect false
  }
}

fn tight_bookcase(edit rng: random.Rng) -> Bookcase {
  books = List.filled_by(6, _ => {
    SmallBook { title: u8(rng.below(4)), thickness: u8(rng.below(3)), shelf: u8(rng.below(3)) }
  })

  spare = [u8(rng.below(3)), u8(rng.below(3)), u8(rng.below(3))]
  small_bookcase(books, spare, Width(rng.below(4)), 6)
}

test "with a tight basket, a way is found if there is one, and is best unless it says not" {
  var rng = random.new(1)
  for _ in 0..200 { check_against_every_way(tight_bookcase(edit rng)) }
}

fn check_against_every_way(bookcase: Bookcase) {
  match plan(bookcase, a_to_z()) {
    :ready(found, extra) => {
      touched = found.route.touched().size
      expect to_match(bookcase) is some(most) and touched - extra <= most
      expect fewest_touched(bookcase, :in_any_order) is some(fewest) and fewest <= touched
    }
    else => expect to_match(bookcase) is none
  }
}

// Up to two books have been borrowed from the shelves, and handed back into the basket. They get
// the last ids, since `is_after` goes by those.
fn after_loans(bookcase: Bookcase, edit rng: random.Rng) -> Bookcase {
  var shelves: List<Shelf> = copy bookcase.shelves(), returns = List<Book>()
  for _ in 0..2 {
    edit row = shelves[rng.below(3)].books
    if row.is_empty() { continue }
    book = row.remove(rng.below(row.size))
    returns.push(Book { ..book, id: bookcase.catalog.size + returns.size })
  }

  width = Width(returns.sum(book => book.thickness) + [0, 1, 15][rng.below(3)])
  Bookcase.of(shelves, width, in_basket: returns) else panic("a shelf is overfilled")
}

test "all that holds when books start in the basket" {
  set_time_limit(120s)
  var rng = random.new(3)
  for _ in 0..200 {
    bookcase = after_loans(tight_bookcase(edit rng), edit rng)
    check_against_every_way(bookcase)
    check_advice(bookcase)
  }
}

// Most of the books are copies of one title, and they all fit in some order with little to spare.
// They're then shuffled among the places that have room.
fn shuffled_copies(edit rng: random.Rng, basket_width: Width) -> Bookcase {
  var titles = List.filled_by(6, _ => ["a", "b", "b", "b", "b", "c"][rng.below(6)]).sorted()
  var books = List<Book>(), places = List.filled_by(3, _ => Shelf { width: Width(rng.below(2)) })
  for at, title in titles {
    thickness = Thickness(1 + rng.below(4))
    books.push(Book { id: at, author: "", title, language: 0, thickness })
    places[at / 2].width += thickness
  }

  places.push(Shelf { width: basket_width })
  rng.shuffle(edit books)
  for book in books {
    at = places.find_where(place => place.room() >= book.thickness) else continue
    places[at].books.push(book)
  }

  var id = 0
  for edit place in places {
    for edit book in place.books { (book.id, id) = (id, id + 1) }
  }

  Bookcase.of(places[..3], basket_width, in_basket: places[3].books) else panic("it's overfilled")
}

test "if some order of the copies can be reached, there's a plan" (seed: u16) {
  set_time_limit(120s)
  var rng = random.new(u64(seed))
  bookcase = shuffled_copies(edit rng, Width([0, 2, 3, 4, 30][rng.below(5)]))
  check_against_every_way(bookcase)
  check_advice(bookcase)
}

test "a copy in the basket goes after those on the shelves, or before them if only that fits" {
  thin_returned = with_returns(bookcase_of(9, [(5, "a2 b3"), (3, "c1")]), "b2")
  expect planned(thin_returned).route.moves.size == 1
  thick_returned = with_returns(bookcase_of(9, [(5, "a2"), (3, "b2 c1")]), "b3")
  expect planned(thick_returned).route.moves.size == 1
}

// The page gives both pieces of advice as fact, so this takes them and plans again.
fn check_advice(bookcase: Bookcase) {
  match plan(bookcase, a_to_z()) {
    :ready(found, extra) => {
      roomy = planned(with_basket(bookcase, max_width))
      spared = roomy.route.untouched().size - found.route.untouched().size

      // If only a tight basket made it look past the simple orders, it may have found a better one.
      simple = best_plan(bookcase, a_to_z(), simple_layouts(bookcase, a_to_z(), layouts_to_try))
      expect extra == if simple is none { max(spared, 0) } else { spared }
    }
    :jammed(enough) => {
      width = enough else panic("no basket was suggested")
      expect width > bookcase.places[basket].width
      expect plan(with_basket(bookcase, width), a_to_z()) is :ready(_, _)
    }
    :too_little_shelf => expect to_match(with_basket(bookcase, max_width)) is none
    :too_many_orders => expect false
  }
}

fn with_basket(bookcase: Bookcase, width: Width) -> Bookcase {
  Bookcase.of(bookcase.shelves(), width, in_basket: bookcase.in_basket())
    else panic("a shelf is overfilled")
}

test "a larger basket does what's promised" (books: List<SmallBook>, spare: [u8; 3], width: u8) {
  check_advice(small_bookcase(books, spare, Width(width % 3), 5))
}

test "a larger basket does what's promised on full shelves of real books" {
  set_time_limit(120s)
  check_advice(jumbled(each(0..3), 3, 0, Width(each(0, 20, 40)), 30))
}

test "a basket that holds every book is never too small" (books: List<SmallBook>, spare: [u8; 3]) {
  outcome = plan(small_bookcase(books, spare, 120, 40), a_to_z())
  expect outcome is :ready(_, 0) | :too_little_shelf
}

fn retitled(bookcase: Bookcase, title_of: fn(Book) -> Text) -> Bookcase {
  shelves = bookcase.shelves().map(shelf => {
    Shelf { ..shelf, books: shelf.books.map(book => Book { ..book, title: title_of(book) }) }
  })

  Bookcase.of(shelves, bookcase.places[basket].width) else panic("a shelf is overfilled")
}

// It's -1 if there's no plan.
fn untouched_in(bookcase: Bookcase) -> Int {
  :ready(found, _) = plan(bookcase, a_to_z()) else return -1
  found.route.untouched().size
}

// With its thickness in each title, the thinner of two copies has to come first.
fn check_copies_cost_nothing(bookcase: Bookcase) {
  thinner_first = retitled(bookcase, book => "{book.title} {book.thickness}")
  expect untouched_in(bookcase) >= untouched_in(thinner_first)
}

test "however tight the basket, copies do no worse than if the thinner had to come first" {
  set_time_limit(120s)
  var rng = random.new(2)
  for _ in 0..1000 { check_copies_cost_nothing(tight_bookcase(edit rng)) }
}

// In every ten books, the second is a copy of the first.
fn with_copies(bookcase: Bookcase) -> Bookcase {
  retitled(bookcase, book => "{if book.id % 10 == 1 { book.id - 1 } else { book.id }}")
}

test "copies do no worse than thinner first in a real library either" {
  set_time_limit(120s)
  bookcase = jumbled(each(0..3), 4, each(0, 10), Width(each(20, 100)), 20)
  check_copies_cost_nothing(with_copies(bookcase))
}

test "in a library of 180 with copies, one stray book is all that moves" {
  var shelves: List<Shelf> = copy with_copies(jumbled(each(0..20), 9, 0, 0, 0)).shelves()
  stray = shelves[4].books.remove(5)
  shelves[4].books.insert(15, stray)
  expect untouched_in(Bookcase.of(shelves, 0) else panic("a shelf is overfilled")) == 179
}

// The same library with two more shelves, whose books only fit if the returned copy goes first.
fn with_awkward_return(bookcase: Bookcase) -> Bookcase {
  last = bookcase_of(0, [(500, "x200"), (400, "y200 z200")]).shelves().map(shelf => {
    Shelf { ..shelf, books: shelf.books.map(book => Book { ..book, id: -1 - book.id }) }
  })

  start = Bookcase.of(bookcase.shelves() + last, bookcase.places[basket].width)
  with_returns(start else panic("an id is taken"), "y300")
}

test "among 180 books with 18 pairs of copies, a returned copy is all that moves" {
  set_time_limit(120s)
  bookcase = with_awkward_return(with_copies(jumbled(each(0..5), 9, 0, 0, 0)))
  expect planned(bookcase).route.moves.size == 1
}

// These copies are from 1 mm thick up. The two thickest have to join A, and both are in the basket.
fn many_copies(count: Int) -> Bookcase {
  thinner = List.filled_by(count - 2, at => "b{at + 1}").join(" ")
  shelves: List<(Width, Str)> = [
    (Width(2 * count + 29), "a30"),
    (Width((count - 2) * (count - 1) / 2), thinner),
  ]
  with_returns(bookcase_of(0, shelves), "b{count - 1} b{count}")
}

test "twelve copies that all differ are searched, and with thirteen it gives up" {
  set_time_limit(120s)
  expect planned(many_copies(12)).route.moves.size == 2
  expect plan(many_copies(13), a_to_z()) is :too_many_orders
}

test "if a simple order of too many copies fits but jams, she's told of a basket that would do" {
  copies = List.filled_by(13, at => "e{at + 1}").join(" ")
  bookcase = bookcase_of(5, [(40, "a20 c20"), (40, "b20 d20"), (91, copies)])
  expect plan(bookcase, a_to_z()) is :jammed(some(_))
  check_advice(bookcase)
}

test "any number of copies get a plan if a simple order fits" {
  expect plan(
    with_returns(bookcase_of(0, [(200, "")]), List.filled_by(15, at => "b{at + 1}").join(" ")),
    a_to_z(),
  ) is :ready(_, 0)
}
