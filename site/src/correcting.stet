// Corrections partway. Each begins a new stage from where the books stand, and keeps the one
// before.
part of evening

fn Evening.stage(self) -> Stage {
  Stage { library: @library, tidying: @tidying, emptying: @emptying }
}

// The library as her moves have left it.
fn Evening.as_moved(self) -> Library {
  walk = @saved_walk() else return @library
  @library.arranged_as(walk.now())
}

// The library as it now stands, with any edits that she has made in a pause.
pub fn Evening.record(self) -> Library {
  claim result.places() == standing(self)

  @draft else @as_moved()
}

// What's left of her plan. If she has stopped early, it begins by taking back the routine's moves.
pub fn Evening.way_on(self) -> Route? {
  leg = try @tidying
  walk = try @saved_walk()
  if not walk.is_stopping { return walk.rest() }
  back = walk.route.moves[..walk.done].reversed().map(move => Move { from: move.to, to: move.from })
  Route.possible(walk.now(), back + leg.moves[leg.done..])
}

fn Evening.prospect(self) -> Prospect { Prospect.of(@record(), way_on: @way_on()) }

// She pressed Pause, or a correction left her no plan.
pub fn Evening.is_paused(self) -> Bool {
  @draft is not none or (not @earlier.stages.is_empty() and @walk() is none)
}

fn Evening.is_edited(self) -> Bool { @draft is some(edited) and edited != @as_moved() }

pub fn Evening.pause(edit self) {
  claim @record() == (old self).record() and self == Evening { ..old self, draft: @draft }
  claim if (old self).walk() is none { self == old self } else { @is_paused() and not @is_edited() }

  if @walk() is not none { @draft = @as_moved() }
}

// If her edits leave nothing to follow, they're kept, and she stays paused.
pub fn Evening.resume(edit self) {
  claim @record() == (old self).record()
  claim if not (old self).is_edited() and is_sound((old self).stage()) {
    self == Evening { ..old self, draft: none }
  } else {
    self == old self or (is_sound(@stage()) and corrects(old self, self))
  }

  if not @is_paused() { return }
  if @saved_walk() is not none and not @is_edited() {
    @draft = none
    return
  }

  next = @corrected_stage(@record())
  if next.tidying is not none or next.emptying is not none { @enter(next) }
}

pub fn Evening.not_there(edit self, id: Int) {
  claim if (old self).walk() is none {
    self == old self
  } else {
    corrects(old self, self) and lends((old self).record(), @library, id)
  }

  if @walk() is none { return }
  var corrected = @record()
  corrected.mark_out(id)
  @enter(@corrected_stage(corrected))
}

// `room` is what's really left where the book was to go, so it's less than the book's thickness.
pub fn Evening.wont_go_in(edit self, room: Width) {
  claim if (old self).walk() is some(before)
      and before.route.directions(before.done) is some(shown)
      and shown.to.spot.place != shown.from.spot.place
      and room < shown.book.thickness {
    held = before.now().places[shown.to.spot.place].books.sum(book => book.thickness)
    corrects(old self, self)
      and resizes((old self).record(), @library, shown.to.spot.place, held + room)
  } else {
    self == old self
  }

  walk = @walk() else return
  told = walk.route.directions(walk.done) else return
  if not told.needs_room() or room >= told.book.thickness { return }

  place = told.to.spot.place
  var corrected = @record()
  corrected.set_width(place, Width(walk.now().places[place].load() + room))
  @enter(@corrected_stage(corrected))
}

// Why Later did nothing. An outdated plan is refused whole, since it ends out of order.
pub type Refusal = blocked(Obstacle) | outdated_plan

// Makes the move that's showing the last of the evening, or fails with the reason why it can't be.
pub fn Evening.put_off(edit self) {
  claim @record() == (old self).record()
  claim if succeeds and (old self).walk() is some(before) and before.offers_later() {
    corrects(old self, self)
      and @walk() is some(after)
      and after.done == 0
      and not (after.is_stopping or after.is_outdated())
      and postponing.puts_first_last(before.rest(), after.route)
  } else {
    self == old self
  }

  // She's never made to pick up a book that would have stayed put.
  claim if (old self).walk() is some(before) and @walk() is some(after) and self != old self {
    every book: Book {
      not is_touched(after.route, book) or is_touched(before.rest(), book)
    }
  }

  claim if fails refusal {
    (old self).walk() is some(before)
      and before.offers_later()
      and if before.is_outdated() {
        refusal is :outdated_plan
      } else {
        refusal is :blocked(obstacle) and postponing.blocks(obstacle, before.rest())
      }
  }

  walk = @walk() else return
  if not walk.offers_later() { return }
  if walk.is_outdated() { fail Refusal.outdated_plan }
  reordered = postponing.first_move_last(walk.rest()) catch obstacle {
    fail Refusal.blocked(obstacle)
  }

  spec wanted = reordered
  library = @record()
  start = library.bookcase() else panic("the books fit where they stand")
  proof route.goes_by_places(reordered.start, start, reordered.moves)
  prove outcome(start, reordered.moves) is some(end)
    and end.in_basket().is_empty()
    and in_order(library.filing(), as_read(end))
  @enter(Stage { library, tidying: Leg { moves: reordered.moves }, emptying: none })
  prove is_sound(@stage())
  proof if @walk() is some(after) { postponing.starts_afresh(walk.rest(), wanted, after.route) }
}

// What she had before is kept whole, with the moves that she made, and she has made none since.
spec fn corrects(before: Evening, after: Evening) -> Bool {
  after.earlier.last() == before.stage()
    and after.earlier.without_last() == before.earlier
    and (every id: Int { not has_moved(before, id) or has_moved(after, id) })
    and after.draft is none
    and is_unstarted(after.stage())
}

spec fn is_unstarted(stage: Stage) -> Bool {
  (stage.tidying?.done else 0) == 0 and (stage.emptying?.done else 0) == 0
}

fn Evening.enter(edit self, take next: Stage) {
  claim @stage() == next and @draft is none
  claim @earlier.last() == (old self).stage() and @earlier.without_last() == old @earlier
  claim every id: Int { not has_moved(old self, id) or has_moved(self, id) }

  @earlier.push(@stage())
  @restore(next)
}

fn Evening.restore(edit self, take stage: Stage) {
  Stage { library, tidying, emptying } = take stage
  (@library, @tidying, @emptying, @draft) = (library, tidying, emptying, none)
}

// The rest of the evening for this library. If she had stopped early, she still has.
fn Evening.corrected_stage(self, library: Library) -> Stage {
  claim result.library == library and is_unstarted(result)
  claim (result.tidying is none and result.emptying is none) or is_sound(result)
  claim (result.emptying is not none) == (@emptying is not none and library.bookcase() is not none)

  var next = Stage { library, tidying: none, emptying: none }
  start = library.bookcase() else return next
  sorting = sorting_route(library, way_on: @way_on())
  next.tidying = sorting.map(route => Leg { moves: route.moves })
  if @emptying is none { return next }
  routine = match sorting {
    some(route) => @new_routine(route)
    none => stowing.routine(start, library.filing())
  }

  next.emptying = Leg { moves: routine.moves }
  next
}

// The rest of the routine that she had is kept if it still works, unless there's an easier one.
fn Evening.new_routine(self, sorting: Route) -> Route {
  proved require empties_basket(sorting)
  claim result.start == sorting.start and empties_basket(result)

  fresh = stopping.routine(sorting, 0)
  walk = @saved_walk() else return fresh
  known = thinning.carry_over(walk.rest(), sorting.start) else return fresh
  if fresh.is_easier_than(known) or not known.end().in_basket().is_empty() { fresh } else { known }
}

// She has done nothing since a correction. Stopping early after one is taken back first.
pub fn Evening.can_undo_correction(self) -> Bool {
  claim if @draft is none and @earlier.stages.is_empty() { not result }

  if @is_edited() { return true }
  before = @earlier.stages.last() else return false
  walk = @saved_walk() else return true
  @draft is none and walk.done == 0 and (not walk.is_stopping or before.emptying is not none)
}

fn Evening.undo_correction(edit self) {
  if @is_edited() {
    @draft = none
  } else if @earlier.last() is some(before) {
    @earlier = @earlier.without_last()
    @restore(before)
  }
}

// Every book that the evening has known, while there's a pause in which one might be added.
pub fn Evening.former_books(self) -> List<Book> {
  if not @is_paused() { return [] }
  known = @earlier.books + @library.all_books()
  Map.of(known, book => (book.id, book)).values()
}
