// Finds where each shelf should end, so that the most books stay put.
part of layout

// A shelf, with the edition of each book, and the positions of each edition's copies.
type Row { width: Int, books: List<Book>, editions: List<Size>, positions: Map<Size, List<Size>> }
  claim every at, edition in @editions { @positions.get(edition) is some(found) and found.has(at) }

fn Row.of(shelf: Shelf, edition_of: Map<Int, Size>) -> Row {
  claim describes(result, shelf, edition_of)

  editions = shelf.books.map(book => edition_of[book.id])
  var positions = Map<Size, List<Size>>()
  for at, edition in editions {
    invariant every earlier in 0..at {
      positions.get(editions[earlier]) is some(found) and found.has(earlier)
    }

    positions.get_or_insert(edition, []).push(at)
  }

  Row { width: shelf.width, books: shelf.books, editions, positions }
}

// A way to fill the first few shelves, by the slot at which each one ends.
data Division { ends: List<Size> = [], staying: Int = 0, unevenness: Int = 0 }

// The best few divisions of some number of books.
type Shortlist { divisions: List<Division> = [] }
  claim every division in @divisions { division.staying <= @divisions[0].staying }

// Works down the shelves. `best[n]` has the best ways to put the first n books on those so far.
fn best_divisions(rows: [Row], slots: [Slot], count: Size) -> Shortlist {
  require count > 0
  claim every staying: Size {
    if can_keep(rows, slots, staying) { result.keeps(staying) }
  }

  var best = List.filled(slots.size + 1, Shortlist {})
  best[0] = Shortlist { divisions: [Division {}] }
  for at, row in rows {
    // No way to fill the shelves so far keeps more books than the first on its shortlist.
    invariant are_best(best, rows[..at], slots)

    next = add_row(best, row, slots, count)
    proof stay_best(best, next, rows[..at + 1], slots)
    best = next
  }

  best[slots.size]
}

fn add_row(best: [Shortlist], row: Row, slots: [Slot], count: Size) -> List<Shortlist> {
  require count > 0 and best.size == slots.size + 1
  claim result.size == best.size
    and every start in 0..=slots.size { is_carried_on(best[start], row, slots, start, result) }

  var next = List.filled(slots.size + 1, Shortlist {})
  for start, shortlist in best {
    if not shortlist.divisions.is_empty() {
      fill_row(row, slots, start, shortlist, count, edit next)
    }
  }

  next
}

// Carries each division on by one shelf, with every number of books that fits there.
fn fill_row(
  row: Row,
  slots: [Slot],
  start: Size,
  before: Shortlist,
  count: Size,
  edit next: List<Shortlist>,
) {
  require count > 0 and start <= slots.size and next.size == slots.size + 1
  claim next.size == old next.size
    and every end in 0..next.size { is_no_worse(next[end], (old next)[end]) }
  claim is_carried_on(before, row, slots, start, next)

  var run = Run(), room = row.width
  for end in start..=slots.size {
    invariant every earlier in start..end {
      was_tried(before, row, slots[start..earlier], next[earlier])
    }

    invariant room == row.width - slots[start..end].sum(slot => slot.thickness)
    invariant run.is_longest(row.editions, editions_in(slots[start..end]))

    next[end].consider_all(before, end, run.length(), room, count)
    slot = slots.get(end) else break
    room -= slot.thickness
    if room < 0 {
      prove every later in end + 1..=slots.size { not fits(slots[start..later], row) }
      break
    }

    if row.positions.get(slot.edition) is some(positions) { run.offer(end, positions) }
  }
}

fn Shortlist.consider_all(
  edit self,
  before: Shortlist,
  end: Size,
  run_length: Size,
  room: Int,
  count: Size,
) {
  require count > 0
  claim is_no_worse(self, old self)
  claim if before.divisions.size > 0 { @keeps(before.divisions[0].staying + run_length) }

  for division in before.divisions { @consider(division, end, run_length, room, count) }
}

// Between divisions that touch as few books, the one that spreads the spare room evenly wins. It
// looks tidier, and leaves room to work on every shelf.
fn Shortlist.consider(
  edit self,
  before: Division,
  end: Size,
  run_length: Size,
  room: Int,
  count: Size,
) {
  require count > 0
  claim is_no_worse(self, old self) and @keeps(before.staying + run_length)

  (staying, unevenness) = (before.staying + run_length, before.unevenness + room * room)
  rank = @divisions.partition_point(
    other => (-other.staying, other.unevenness) <= (-staying, unevenness)
  )
  if rank >= count { return }
  @divisions.insert(rank, Division { ends: before.ends + [end], staying, unevenness })
  @divisions.truncate(count)
}
