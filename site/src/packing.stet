// How little of the bookcase some copies can take up, if they may stand in any order. Filling each
// shelf before the next wastes the least room, so all that matters about the books so far is how
// far they reach.
import ./books { Book, Shelf, Thickness, Width }

part lemmas/packing

// The shelves above this one are used up, and so is `load` of this one. They're counted from 0.
pub data Reach { shelf: Size = 0, load: Width = 0 }

pub Reach is Ordered

// Books that don't fit run on past the last shelf.
pub fn Reach.is_within(self, shelves: [Shelf]) -> Bool { self <= Reach { shelf: shelves.size } }

// The next book goes on the first shelf from here that has room.
pub fn Reach.after(self, shelves: [Shelf], thickness: Thickness) -> Reach {
  if shelves.get(@shelf) is some(current) and @load + thickness <= current.width {
    return Reach { ..self, load: @load + thickness }
  }

  var shelf = min(@shelf + 1, shelves.size)
  while shelf < shelves.size and thickness > shelves[shelf].width { shelf += 1 }
  Reach { shelf, load: thickness }
}

// Twelve copies that all differ in thickness can be split in two in this many ways.
const max_splits = 4096

// A Packer has to weigh every way to split the copies between earlier and later shelves.
pub fn are_too_many(copies: [Thickness]) -> Bool {
  var splits = 1
  for thickness in Set.of(copies) {
    splits *= copies.count(other => other == thickness) + 1
    if splits > max_splits { return true }
  }

  false
}

// Packs the copies of one title, which begin at `start`.
pub type Packer {
  pub readonly shelves: List<Shelf>,
  pub readonly start: Reach,
  known: Map<List<Thickness>, Reach> = Map(),
}
  claim every copies, reach in @known { is_least(reach, @shelves, @start, copies) }

pub fn Packer.new(shelves: [Shelf], start: Reach) -> Packer { Packer { shelves, start } }

// It tries each thickness last. The copies are sorted, so that the same ones are only packed once.
pub fn Packer.least_reach(edit self, copies: List<Thickness>) -> Reach {
  claim @shelves == old @shelves and @start == old @start
  claim is_least(result, @shelves, @start, copies)

  if @known.get(copies) is some(reach) { return reach }
  var least: Reach? = none
  for at, last in copies {
    invariant every tried in copies[..at] {
      least is some(found) and is_least_with(tried, found, @shelves, @start, copies)
    }

    if at > 0 and copies[at - 1] == last { continue }
    before = @least_reach(copies[..at] + copies[at + 1..])
    proof ends_with(@shelves, @start, copies, at, before)
    reach = before.after(@shelves, last)
    if least is some(found) and found <= reach { continue }
    least = reach
  }

  @known[copies] = least else @start
  least else @start
}
