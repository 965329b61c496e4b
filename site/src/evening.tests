import random
import ./books { Thickness }
import ./helpers { SmallBook, bookcase_of, jumbled, library_of, planned, small_bookcase }

type Step = advance | go_back | stop_early | close | begin

fn take_step(edit evening: Evening, step: Step) {
  match step {
    :advance => evening.advance()
    :go_back => evening.go_back()
    :stop_early => evening.stop_early()
    :close => evening.close()
    :begin => evening.begin(planned(evening.library.bookcase() else panic("a shelf is overfilled")))
  }
}

// Each place's books, by their ids.
fn shown(evening: Evening) -> List<List<Int>> {
  places = evening.walk()?.now().places else evening.library.places()
  places.map(place => place.books.map(book => book.id))
}

test "whatever she presses, at most one book moves at a time" (seed: u8, steps: List<Step>) {
  var evening = Evening { library: library_of(jumbled(seed, 2, 0, 60, 3)) }
  take_step(edit evening, :begin)
  for step in steps {
    before = shown(evening)
    take_step(edit evening, step)
    after = shown(evening)
    expect (evening.walk() is none) == (evening.tidying is none)
    expect any moved in 0..40 { without(before, moved) == without(after, moved) }
    if step is :stop_early | :close | :begin { expect after == before }
  }
}

fn without(places: [List<Int>], id: Int) -> List<List<Int>> {
  places.map(ids => ids.filter(other => other != id))
}

test "the library can't be replaced while there are books in the basket" {
  var evening = Evening { library: library_of(bookcase_of(2, [(4, "a2 c2"), (4, "b2 d2")])) }
  for step in [Step.begin, :advance] { take_step(edit evening, step) }

  emptied = library_of(bookcase_of(2, []))
  evening.revise(emptied)
  expect shown(evening) == [[2], [0, 1], [3]]

  for step in [Step.go_back, :go_back] { take_step(edit evening, step) }
  evening.revise(emptied)
  expect evening == Evening { library: emptied }
}

// The books that the guide has yet to pick up.
fn still_to_move(walk: Walk) -> Int { Set.of(walk.ahead().map(book => book.id)).size }

fn edit_in_pause(edit evening: Evening, make_change: fn(edit Library)) {
  evening.pause()
  var library = evening.record()
  make_change(edit library)
  evening.revise(library)
  evening.resume()
  expect evening.record() == library
}

fn lend(edit evening: Evening, edit rng: random.Rng) {
  (before, here) = (copy evening, evening.record().books())
  if here.is_empty() { return }
  (one, other) = (here[rng.below(here.size)], here[rng.below(here.size)])
  if evening.walk() is not none and rng.below(2) == 0 {
    evening.not_there(one.id)
    expect shown(evening) == without(shown(before), one.id)
    expect evening.record().out == before.record().out + [one]
  } else {
    edit_in_pause(edit evening, library => for id in [one.id, other.id] { library.mark_out(id) })
  }

  if before.tidying is not none and before.walk() is some(had) {
    expect evening.tidying is not none
    expect evening.walk() is some(has) and still_to_move(has) <= still_to_move(had)
  }
}

fn disturb(edit library: Library, former: [Book], edit rng: random.Rng) {
  here = library.books()
  if library.out.first() is some(book) and rng.below(3) > 0 {
    library.hand_back(copy book.id)
  } else if here.is_empty() or rng.below(3) == 0 {
    thickness = Thickness(1 + rng.below(3))
    library.add_book(0, Book { id: 0, author: "", title: "b", language: 0, thickness }, former)
  } else {
    library.move_book(here[rng.below(here.size)].id, Size(rng.below(library.shelves.size + 1)), 0)
  }
}

// A correction has to be as good as starting afresh, and has to be one that can be undone.
fn correct_somehow(edit evening: Evening, edit rng: random.Rng) {
  before = copy evening
  match rng.below(5) {
    0 | 1 => lend(edit evening, edit rng)
    2 => evening.wont_go_in(Width(rng.below(3)))
    else => {
      evening.pause()
      former = evening.former_books()
      edit_in_pause(edit evening, library => disturb(edit library, former, edit rng))
    }
  }

  if before.walk() is none or evening == before { return }
  if before.emptying is none and Prospect.of(evening.record()) is :ready(fresh) {
    walk = evening.walk() else panic("a plan was missed")
    expect (still_to_move(walk), walk.route.moves.size)
      <= (Int(fresh.movers.size), fresh.plan.route.moves.size)
  }

  var undone = copy evening
  undone.go_back()
  expect undone == before
}

// Later moves no book and forgets none, and it can be undone.
fn put_off_if_she_can(edit evening: Evening) {
  before = copy evening
  evening.put_off() catch _ {
    expect evening == before
    return
  }

  is_offered = before.walk() is some(walk) and not walk.is_stopping and walk.ahead().size > 1
  expect is_offered == (evening != before)
  if not is_offered { return }

  (some(had), some(has)) = (before.walk(), evening.walk()) else panic("the plan was lost")
  expect has.ahead() == had.ahead()[1..] + had.ahead()[..1]
  expect evening.record() == before.record() and has.route.end().places == had.route.end().places

  var undone = copy evening
  undone.go_back()
  expect undone == before
}

// Plays an evening with visitors. `made` is her own memory of the book in each move.
fn check_busy_evening(start: Bookcase, edit rng: random.Rng, turns: Int) {
  library = library_of(start)
  :ready(forecast) = Prospect.of(library) else return
  var evening = Evening { library }, made = List<Int>()
  evening.begin(forecast.plan)
  for _ in 0..turns {
    walk = evening.walk()
    match rng.below(19) {
      0..=4 => correct_somehow(edit evening, edit rng)
      5 if walk is none => evening.stop_without_plan()
      5 => evening.stop_early()
      16..=18 => put_off_if_she_can(edit evening)
      6 | 7 => {
        evening.go_back()
        if (walk?.done else 0) > 0 { _ = made.pop() }
      }
      else => {
        evening.advance()
        if walk?.ahead().first() is some(book) { made.push(book.id) }
      }
    }

    expect json.decode<Evening>(json.encode(evening)) == evening and not evening.has_lost_track()
    ids = evening.record().all_books().map(book => book.id)
    expect Set.of(ids).size == ids.size
    if evening.is_paused() { continue }
    now = evening.walk() else {
      expect evening == Evening { library } and made.is_empty()
      return
    }

    expect evening.tally().moved == evening.record().books().count(book => made.has(book.id))
    expect now.is_stopping or evening.moves_before() + now.done == made.size
  }
}

test "corrections keep their promises on small, tight shelves that are full of copies" (
  drawn: [SmallBook; 8],
  spare: [u8; 3],
  seed: u16,
) {
  set_time_limit(120s)
  var rng = random.new(u64(seed))
  start = small_bookcase(drawn, spare, Width([1, 2, 3, 15][rng.below(4)]), 8)
  check_busy_evening(start, edit rng, 36)
}

test "corrections keep their promises in a library of real books" {
  set_time_limit(120s)
  seed = each(0..6)
  var rng = random.new(u64(seed))
  check_busy_evening(jumbled(seed, 4, [0, 10][seed % 2], 100, 200), edit rng, 95)
}

fn begun(shelves: Size) -> Evening {
  start = jumbled(1, shelves, 10, 100, 70)
  var evening = Evening { library: library_of(start) }
  evening.begin(planned(start))
  evening
}

test "with 180 books, each correction adds under 3 KB to what's saved" {
  var evening = begun(9)
  evening.not_there(0)
  size = json.encode(evening).size
  for id in 1..=10 { evening.not_there(id) }
  expect json.encode(evening).size - size < 30_000
}

test "if what a correction replaced is damaged, it isn't brought back, and she carries on" {
  var evening = begun(2)
  evening.not_there(0)
  evening.earlier.books.clear()
  before = copy evening
  evening.go_back()
  expect evening == before and evening.walk() is not none
}
