// Empties the basket when the shelves' spare room is in crumbs, none of which takes a book. One
// shelf is chosen to take what's in the basket, and room is made there by trading books for
// slightly thinner ones from the shelves that have a crumb.
import ./bookcase { basket }
import ./floor { Floor, Transfer }

// Up to two books, and their thickness together.
data Bundle { books: List<Size> = [], thickness: Int = 0 }

// `gain` is how many of the missing millimeters it makes up.
data Trade { transfers: List<Transfer>, gain: Int, effort: Int }

const shelves_to_try = 4

// The fewest transfers that were found, of those onto each of the roomiest shelves.
pub fn empty_basket(floor: Floor) -> List<Transfer>? {
  var shelves = List.filled_by(floor.room.size - 1, at => Size(basket + 1 + at))
  shelves.sort_by(shelf => -floor.room[shelf])
  shelves.truncate(shelves_to_try)
  shelves.filter_map(shelf => empty_onto(floor, shelf)).min_by(transfers => transfers.size)
}

// It's none if no trade is left to make. Each one makes up some of the missing room, so it ends.
fn empty_onto(take floor: Floor, shelf: Size) -> List<Transfer>? {
  var transfers = List<Transfer>()
  while missing_room(floor, shelf) > 0 {
    trade = try best_trade(floor, shelf)
    for transfer in trade.transfers { floor.transfer(transfer) }
    transfers.extend(trade.transfers)
  }

  for book, item in floor.items {
    if item.place == basket { transfers.push(Transfer { book, to: shelf }) }
  }

  transfers
}

fn missing_room(floor: Floor, shelf: Size) -> Int {
  floor.items.sum(item => if item.place == basket { item.thickness } else { 0 }) - floor.room[shelf]
}

// The trade that gains the most for its effort.
fn best_trade(floor: Floor, shelf: Size) -> Trade? {
  (missing, offers) = (missing_room(floor, shelf), bundles(floor, [basket, shelf]))
  var best: Trade? = none
  for partner, room in floor.room {
    if partner == basket or partner == shelf or room == 0 { continue }
    for taken in bundles(floor, [partner]) {
      bringing = bring_over(floor, taken, shelf) else continue
      for given in offers {
        gain = given.thickness - taken.thickness
        if gain <= 0 or gain > room { continue }
        transfers = bringing + given.books.map(book => Transfer { book, to: partner })
        trade = Trade { transfers, gain: min(gain, missing), effort: effort(floor, transfers) }
        if trade.beats(best) { best = trade }
      }
    }
  }

  best
}

fn Trade.beats(self, rival: Trade?) -> Bool {
  other = rival else return true
  @gain * other.effort > other.gain * @effort
}

// A book goes straight to the shelf if it can, and otherwise waits in the basket.
fn bring_over(floor: Floor, bundle: Bundle, shelf: Size) -> List<Transfer>? {
  var room = copy floor.room, transfers = List<Transfer>()
  for book in bundle.books {
    thickness = floor.items[book].thickness
    to = try [shelf, basket].first_where(place => thickness <= room[place])
    room[to] -= thickness
    transfers.push(Transfer { book, to })
  }

  transfers
}

// A book that goes into the basket has to come out again, and one that's there had to anyway. One
// that's in order is best left alone. No trade is free, so that gains can be compared.
fn effort(floor: Floor, transfers: [Transfer]) -> Int {
  1 + transfers.sum(transfer => {
    item = floor.items[transfer.book]
    moves = if item.place == basket { 0 } else if transfer.to == basket { 2 } else { 1 }
    moves + if item.is_spared { 1 } else { 0 }
  })
}

// One bundle of each thickness that can be made from the books in these places. It has as few books
// as will do, and those in the basket or out of order are picked first.
fn bundles(floor: Floor, places: [Size]) -> List<Bundle> {
  var books = List<Size>()
  for book, item in floor.items {
    if places.has(item.place) { books.push(book) }
  }

  books.sort_by(book => (floor.items[book].is_spared, floor.items[book].place))
  var found = Map<Int, Bundle>()
  found[0] = Bundle {}
  for _ in 0..2 {
    for smaller in found.values() {
      for book in books {
        thickness = smaller.thickness + floor.items[book].thickness
        if found.has(thickness) or smaller.books.has(book) { continue }
        found[thickness] = Bundle { books: smaller.books + [book], thickness }
      }
    }
  }

  found.values()
}
