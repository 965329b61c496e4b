// Everything that's saved: the library as it was entered, and how far the volunteer has got.
import json { Json }
import ./alphabet { Alphabet, Printed, Symbol }
import ./bookcase { Bookcase, Move, Spot, as_read }
import ./books { Book, Shelf, Width }
import ./filing { CallNumber, Filing, Language, in_order }
import ./library { Library, lends, resizes }
import ./postponing { Obstacle }
import ./prospect { Prospect, sorting_route }
import ./route { Plan, Route, empties_basket, is_touched, outcome, picks_up, reached }
import ./stopping
import ./stowing { stows }
import ./thinning

part archive, correcting, outdated, tally

pub data Leg { moves: List<Move>, done: Size = 0 }

// The moves start from `library`, so it's only changed by a correction or at the end. `emptying` is
// there once she has chosen to stop early, and is there without `tidying` if she had no plan. While
// she's paused, her edits go in `draft`. `earlier` has what each correction replaced.
pub data Evening {
  library: Library,
  tidying: Leg? = none,
  emptying: Leg? = none,
  draft: Library? = none,
  earlier: Archive = Archive {},
}

pub data Stage { library: Library, tidying: Leg?, emptying: Leg? }

pub Leg is Json
pub Evening is Json

// The route that she's following, and where she is on it. outdated.stet explains `misreading`.
pub data Walk { route: Route, done: Size, is_stopping: Bool, misreading: Misreading? = none }
  where done <= route.moves.size

// Where the books stand: on a walk, as its moves so far have left them, and otherwise as entered.
spec fn standing(evening: Evening) -> [Shelf] {
  walk = evening.walk() else return (evening.draft else evening.library).places()
  reached(walk.route, walk.done).places
}

// The saved moves take the books as they were entered to filing order, unless they're outdated. Any
// routine for stopping begins where the moves that were made have left them. Both end with an empty
// basket. With no plan, there's just a routine that shelves what fits.
spec fn is_sound(stage: Stage) -> Bool {
  start = stage.library.bookcase() else return false
  leg = stage.tidying
    else return stage.emptying is some(routine)
      and routine.done <= routine.moves.size
      and stows(start, routine.moves)

  end = outcome(start, leg.moves) else return false
  leg.done <= leg.moves.size
    and end.in_basket().is_empty()
    and (in_order(stage.library.filing(), as_read(end))
      or is_misread_order(stage.library.languages, as_read(end)))
    and if stage.emptying is some(routine) {
      routine.done <= routine.moves.size
        and outcome(start, leg.moves[..leg.done]) is some(stop)
        and outcome(stop, routine.moves) is some(emptied)
        and emptied.in_basket().is_empty()
    } else {
      true
    }
}

spec fn follows(walk: Walk, start: Bookcase, leg: Leg) -> Bool {
  walk.route.start == start and walk.route.moves == leg.moves and walk.done == leg.done
}

// Saved moves are checked again each time, so damaged ones are never followed.
fn Evening.saved_walk(self) -> Walk? {
  claim (result is not none) == is_sound(@stage())
  claim if result is some(walk) {
    walk.route.start.catalog == @library.books() and walk.is_stopping == (@emptying is not none)
  }

  // Unless she stops early, she ends with the books in order, or the walk says that she won't.
  claim if result is some(walk) and not walk.is_stopping {
    Bookcase.of(@library.shelves, @library.basket, in_basket: @library.in_basket) is some(start)
      and @tidying is some(leg)
      and follows(walk, start, leg)
      and in_order(Filing.of(@library.languages), as_read(reached(walk.route, leg.moves.size)))
        != walk.is_outdated()
  }

  // A routine for stopping starts from where the books were when she stopped.
  claim if result is some(walk) and @emptying is some(routine) {
    @library.bookcase() is some(start)
      and if @tidying is some(leg) {
        outcome(start, leg.moves[..leg.done]) is some(stop) and follows(walk, stop, routine)
      } else {
        follows(walk, start, routine)
      }
  }

  // With a plan, she always ends with an empty basket.
  claim if result is some(walk) and @tidying is not none { empties_basket(walk.route) }

  entered = try @library.bookcase()
  leg = @tidying else return stowing_walk(entered, try @emptying)
  planned = try tidying_walk(@library, entered, leg)
  routine = @emptying else return planned
  Walk.along(try Route.of(planned.now(), routine.moves), routine.done, is_stopping: true)
}

fn tidying_walk(library: Library, start: Bookcase, leg: Leg) -> Walk? {
  walk = try Walk.along(try Route.of(start, leg.moves), leg.done, is_stopping: false)
  end = walk.route.end().shelved()
  if library.filing().is_in_order(end) { return walk }
  Walk { ..walk, misreading: try Misreading.behind(library.languages, end) }
}

fn stowing_walk(start: Bookcase, routine: Leg) -> Walk? {
  Walk.along(try stowing.check(start, routine.moves), routine.done, is_stopping: true)
}

// It's none if more moves are said to be done than the route has.
fn Walk.along(take route: Route, done: Size, is_stopping: Bool) -> Walk? {
  if done <= route.moves.size { Walk { route, done, is_stopping } } else { none }
}

// What the guide shows. It's none before the start, and while she's paused.
pub fn Evening.walk(self) -> Walk? {
  claim (result is not none) == (@draft is none and is_sound(@stage()))
  claim if result is some(walk) { @saved_walk() == walk }

  if @draft is none { @saved_walk() } else { none }
}

// There are saved moves, but they fail the check. So the books may not be where the library says.
pub fn Evening.has_lost_track(self) -> Bool {
  claim result
    == (@draft is none
      and self != Evening { library: @library, earlier: @earlier }
      and not is_sound(@stage()))

  (@tidying is not none or @emptying is not none) and @draft is none and @walk() is none
}

// The library is never replaced under a guide that's in use, which would forget her moves.
pub fn Evening.revise(edit self, library: Library) {
  claim self
    == if (old self).is_paused() {
      Evening { ..old self, draft: library }
    } else if (old self).walk() is none {
      Evening { library }
    } else {
      old self
    }

  if @is_paused() { @draft = library } else if @walk() is none { self = Evening { library } }
}

// Starting again partway would forget the moves that she has made, so then it does nothing.
pub fn Evening.begin(edit self, plan: Plan) {
  claim @library == old @library and @earlier == old @earlier
  claim if (old self).walk() is not none or (old self).is_paused() {
    self == old self
  } else if @library.bookcase() == plan.route.start and @library.filing() == plan.filing {
    @walk() == Walk { route: plan.route, done: 0, is_stopping: false }
  }

  if @walk() is not none or @is_paused() { return }
  @tidying = Leg { moves: plan.route.moves }
  @emptying = none
}

spec fn can_stop(walk: Walk) -> Bool { not walk.is_stopping and walk.done < walk.route.moves.size }

// Choosing to stop moves no book, and the routine is never longer than the rest of the plan.
pub fn Evening.stop_early(edit self) {
  claim @library == old @library and @tidying == old @tidying
  claim standing(self) == standing(old self)
  claim if (old self).walk() is some(before) and can_stop(before) {
    @walk() is some(routine)
      and routine.is_stopping
      and routine.done == 0
      and routine.route.start == reached(before.route, before.done)
      and routine.route.moves.size <= before.route.moves.size - before.done
      and (routine.route.moves.is_empty() or not routine.route.start.in_basket().is_empty())
  } else {
    self == old self
  }

  walk = @walk() else return
  if walk.is_stopping or walk.is_over() { return }
  @emptying = Leg { moves: stopping.routine(walk.route, walk.done).moves }
}

// With no plan she can still stop, so long as the measurements add up. That moves no book either.
pub fn Evening.stop_without_plan(edit self) {
  claim @record() == (old self).record()
  claim if (old self).walk() is none and (old self).prospect().is_stuck() {
    @walk() is some(routine)
      and (routine.is_stopping or routine.is_over())
      and (corrects(old self, self) or not (old self).is_edited())
  } else {
    self == old self
  }

  if @walk() is not none or not @prospect().is_stuck() { return }
  if @is_edited() {
    @enter(Stage { library: @record(), tidying: none, emptying: none })
  }

  @draft = none
  if @walk() is not none { return @stop_early() }

  start = @library.bookcase() else panic("the measurements add up")
  @tidying = none
  @emptying = Leg { moves: stowing.routine(start, @library.filing()).moves }
}

pub fn Evening.advance(edit self) {
  claim @library == old @library and @earlier == old @earlier
  claim if old @draft is not none { self == old self }
  claim if (old self).walk() is some(before) {
    @walk() == Walk { ..before, done: min(before.done + 1, before.route.moves.size) }
  }

  // The record changes by just the move that she was shown.
  claim if (old self).walk() is some(before)
      and before.route.directions(before.done) is some(told) {
    shown = Move { from: told.from.spot, to: told.to.spot }
    before.now().allows(shown) and standing(self) == before.now().after(shown).places
  }

  if @draft is not none { return }
  edit current = if @emptying is none { @tidying } else { @emptying }
  if edit current is some(leg) and leg.done < leg.moves.size { leg.done += 1 }
}

pub fn Evening.go_back(edit self) {
  // Straight after a correction, she gets back all that she had before it.
  claim if (old self).is_edited() {
    self == Evening { ..old self, draft: none }
  } else if (old self).can_undo_correction() and (old @earlier).last() is some(before) {
    @stage() == before and @earlier == (old @earlier).without_last() and @draft is none
  }

  // Otherwise it takes back a move. From a leg's first move it leaves that leg, and moves no book.
  claim (old self).can_undo_correction() or (@library == old @library and @earlier == old @earlier)
  claim if (old self).walk() is some(before)
      and (before.done > 0 or not (old self).can_undo_correction()) {
    if before.done > 0 {
      @walk() == Walk { ..before, done: before.done - 1 }
    } else if before.is_stopping and old @tidying is not none {
      standing(self) == standing(old self)
        and @walk() is some(resumed)
        and not resumed.is_stopping
        and @tidying == old @tidying
    } else {
      standing(self) == standing(old self) and @walk() is none
    }
  }

  if @can_undo_correction() { return @undo_correction() }
  if @draft is not none { return }
  edit current = if @emptying is none { @tidying } else { @emptying }
  if edit current is some(leg) and leg.done > 0 { leg.done -= 1 } else { current = none }
}

// Keeps the books as they now stand, for tomorrow. It does nothing until the last move is made.
pub fn Evening.close(edit self) {
  claim standing(self) == standing(old self)
  claim if (old self).walk() is some(walk) and walk.done == walk.route.moves.size {
    saved = reached(walk.route, walk.done).places
    self == Evening {
      library: Library { ..old @library, shelves: saved[1..], in_basket: saved[0].books },
    }
  } else {
    self == old self
  }

  // No book is lost from the record.
  claim every book: Book {
    @library.books().has(book) == (old self).library.books().has(book)
  }

  walk = @walk() else return
  if not walk.is_over() { return }
  end = walk.route.end()
  self = Evening { library: @library.arranged_as(end), draft: none, earlier: Archive {} }
  proof bookcase.all_are_in_line(end)
}

pub fn Walk.now(self) -> Bookcase {
  claim result == reached(@route, @done)

  @route.after(@done)
}

pub fn Walk.is_over(self) -> Bool {
  claim result == (@route.directions(@done) is none)

  @done == @route.moves.size
}

pub fn Walk.offers_later(self) -> Bool { not @is_stopping and @done + 1 < @route.moves.size }

fn Walk.rest(self) -> Route {
  claim result.start == reached(@route, @done) and result.moves == @route.moves[@done..]
  claim reached(result, result.moves.size) == reached(@route, @route.moves.size)

  proof route.carries_on(@route, @done, @route.moves.size)
  Route.possible(@now(), @route.moves[@done..]) else panic("the rest of a route can be followed")
}

// The book for each move that's yet to be made.
pub fn Walk.ahead(self) -> List<Book> {
  claim result.size == @route.moves.size - @done
  claim every at, book in result { picks_up(@route, @done + at, book) }

  @route.carried()[@done..]
}
